# Notes

## Open questions for the owner
None.

## Rules that must always hold
1. I'm told that my part is finished only when its outline and all of its holes have been cut.
2. No part of mine is counted twice, whatever is run or sent again. Finished and spoiled are final.
3. I receive nothing that names or describes another customer's parts, even by a number, a sequence or a refusal. Nothing that I receive depends on another customer's orders, even ones with the same names.
4. A hole belongs to the outline directly around it. A part inside that hole is a part of its own.
5. I hear when my part is finished, spoiled or delayed, in order, even if I was away or the broker crashed. Once an item is full, its other copies are the shop's spares, and I hear nothing of them.
6. Only the shop can place or reduce an order, publish or withdraw a sheet, say what the laser did or ask what's short or open.
7. A refusal that the shop may take to mean "already saved" comes only when the same order, sheet or report is on disk. README.md lists those refusals, and gives the one limit, for reports in older data.
8. Sending the same thing again is always safe: it's never called different, and counts nothing twice.
9. My count is exactly my finished copies, up to the quantity, whatever is run or sent again and after any crash. I hear once that my order is complete, exactly when every item is full.
10. If the shop publishes just what `SHORTAGES` lists, and every waiting and delayed copy is then finished, every order is complete.
11. A sheet that's refused under an open sheet's name closes the connection, unless it's a repeat. So a report behind it never runs on the sheet that's saved.
12. A reduction that got `OK` is kept after any crash, and I hear of it once.
13. A reduction changes no other item, and no part's status on any sheet.
14. Nobody ever hears of a part on a withdrawn sheet, and a sheet with an accepted report is never withdrawn, whatever races or crashes.
15. My item's count of finished copies never goes down.
16. `SHEETS` lists exactly the open sheets.

## Other rules
- A spoiled part stays spoiled even if a restart later runs its missing step, because a loose part may have moved.
- Where tabs are assumed, each part is judged alone. So a cut that tabs hold for one part still spoils a skipped part inside that piece whose own steps all came earlier.
- A restart is on the same metal. Fresh metal is published as a new sheet.
- Parts can't share an edge, and a step can't cut an open line, since what's inside what would be a guess.
- A notice never gives a reason, but these hints of other work are allowed. When a notice arrives depends on how long the laser spends on other parts. A skipped part is spoiled when a contour around it is cut, even another customer's. And a reply may come a little later while the broker saves a large sheet's changes.
- A part's name needn't be unique beyond its sheet, so that a spoiled part can be made again under its name. A name on two sheets is two parts, each with its own notices. So a customer may hear `finished bracket` and then `spoiled bracket`, and can't tell which is which.
- A notice has only its number, a status and the part's name, and for a copy its order and count. It leaves out the sheet's name, which might name other customers, and each customer's notices are numbered separately.
- A part's owner or an order's customer needn't have a token yet, and their notices wait for them. So a misspelled name isn't refused, except on a copy, which has to match an order.
- An inbox belongs to a customer's name, so a name mustn't be passed on to another customer.
- Orders, reductions, notices and the names of closed sheets are kept for good. An open sheet stays in memory until the shop closes or withdraws it, even after its program ends, since a restart may follow.
- The sheet's own edge isn't a contour, and the outermost contours are parts. The shop can name itself as the owner of an offcut.
- When one report changes several of a customer's parts, their notices are in the order of those parts' outlines.
- A client has 10 seconds to begin signing in, and may then be silent for any time between requests. Within one, it may be silent for 60 seconds, and the whole request has to arrive in 5 minutes. Otherwise it gets `ERR too-slow`, or no reply if it hasn't signed in, and nothing of that request is saved.
- A client that stops reading what it's sent is dropped after a minute. A very slow reader of a long backlog may be dropped too. Neither loses anything.
- A customer may hold 32 connections. Their next is refused, unless one of those ends within a moment, and the older ones stay.
- However busy one customer keeps their connections, the shop and other customers can sign in within 2 seconds. That customer's replays share the broker's time, so each takes longer.
- No connections are reserved for the shop. Many customers together can fill the broker, which has about 700 under a limit of 1,024 open files. So can strangers who flood it from a private address, such as a proxy's, for as long as they keep that up.
- There's no limit on open sheets or orders but memory and disk.
- An item's quantity can be lowered, but not raised or canceled. So `SHORTAGES` lists at least one of a mistaken item until it's cut.
- Spares aren't in an item's `done`. So a full item's `finished-is` gives its quantity, however many copies were cut.
- An item that an older broker reduced below its count stays full at that quantity, and its notices stay as they were.
- By rules 7 and 8, an `ORDER` is compared with the order as it was placed, whatever has been reduced since.
- A malformed `ORDER` gets its own error, and not `order-differs`, even under a used name.
- A customer who heard that a copy was delayed hears no more of it if other copies, or a reduction, fill the item first.
- Neither reports nor `SHORTAGES` slow down as complete orders gather, even if their sheets are left open. Nor does `SHEETS` as closed sheets gather.
- If the data folder goes back in time, the lost notices' numbers are used again. A customer who had them is told `ERR latest-notice-is` only until their inbox has grown back.
