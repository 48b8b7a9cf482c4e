# Notes

## Open questions for the owner
None.

## Rules that must always hold
1. I'm told that my part is finished only when its outline and all of its holes have been cut. A hole belongs to the outline directly around it, and a part inside that hole is a part of its own.
2. No part of mine is counted twice, whatever is run or sent again and after any crash. Finished and spoiled are final. My item's count is exactly my finished copies, up to its quantity, and never goes down.
3. I hear once, and in order, when my part is finished, spoiled or delayed, when my item is reduced, and that my order is complete, even if I was away or the broker crashed. My order is complete exactly when every item is full. A full item's other copies are the shop's spares, and I hear nothing of them.
4. I receive nothing that names or describes another customer's parts, even by a number, a sequence or a refusal. Nothing that I receive depends on another customer's orders, even ones with the same names.
5. Only the shop can place or reduce an order, publish or withdraw a sheet, say what the laser did or ask what's short or open.
6. Sending the same thing again is always safe, and it's never called different. A refusal that the shop may take to mean "already saved" comes only when the same order, sheet or report is on disk. README.md lists those refusals, and gives the one limit, for reports in older data.
7. A sheet that's refused under an open sheet's name closes the connection, unless it's a repeat. So a report behind it never runs on the sheet that's saved.
8. A reduction that got `OK` is kept after any crash. It changes no other item, and no part's status on any sheet.
9. Nobody ever hears of a part on a withdrawn sheet, and a sheet with an accepted report is never withdrawn, whatever races or crashes.
10. If the shop publishes just what `SHORTAGES` lists, and every waiting and delayed copy is then finished, every order is complete.
11. `SHEETS` lists exactly the open sheets.

## Other rules
- The sheet's own edge isn't a contour, and the outermost contours are parts. The shop can name itself as the owner of an offcut.
- Where tabs are assumed, each part is judged alone. So a cut that tabs hold for one part still spoils a skipped part inside that piece whose own steps all came earlier.
- A restart is on the same metal. Fresh metal is published as a new sheet.
- A sheet stays open after its program ends, since a restart may follow.
- A part's name needn't be unique beyond its sheet, so that a spoiled part can be made again under its name. So a customer may hear `finished bracket` and then `spoiled bracket`, and can't tell which is which.
- When one report changes several of a customer's parts, their notices are in the order of those parts' outlines.
- Timing may hint at other customers' work. A notice's time depends on how long the laser spends on other parts, and a reply may come a little later while the broker saves a large sheet's changes.
- A part's owner or an order's customer needn't have a token yet, and their notices wait for them. So a misspelled name isn't refused, except on a copy, which has to match an order.
- An inbox belongs to a customer's name, so a name mustn't be passed on to another customer.
- An item can't be canceled, so `SHORTAGES` lists at least one of a mistaken item until it's cut.
- A malformed line gets its own error even under a used name, and not `order-differs`. If it has two faults, one in an order's items or a report's steps is named ahead of one in the words before them.
- A customer's 33rd connection gets in if one of their others ends within a moment. It never displaces one.
- However busy one customer keeps their connections, the shop and other customers can sign in within 2 seconds. That customer's replays share the broker's time, so each takes longer.
- No connections are reserved for the shop. Many customers together can fill the broker, which has about 700 under a limit of 1,024 open files. So can strangers who flood it from a private address, such as a proxy's, for as long as they keep that up.
- Neither reports nor `SHORTAGES` slow down as complete orders gather, even if their sheets are left open. Nor does `SHEETS` as closed sheets gather.
