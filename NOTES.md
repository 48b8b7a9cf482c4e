# Notes

## Open questions for the owner
- **Should a faulty sheet under an open sheet's name close the connection too?** Today it gets its usual error, such as `ERR no-owner 2`, and the connection stays open. So a report that was already sent behind a faulty correction runs on the sheet that's saved. The shop avoids that by waiting for a sheet's reply before it reports.

## Rules that must always hold
1. I'm told that my part is finished only when its outline and all of its holes have been cut.
2. No part of mine is counted twice, whatever is run or sent again. Finished and spoiled are final.
3. I receive nothing that names or describes another customer's parts, even by a number, an order or a refusal.
4. A hole belongs to the outline directly around it. A part inside that hole is a part of its own.
5. I hear when my part is finished, spoiled or delayed, in order, even if I was away or the broker crashed.
6. Only the shop can publish a sheet or say what the laser did.
7. A refusal that the shop may take to mean "already saved" comes only when the same sheet or report is on disk. README.md lists those refusals, and gives the one limit, for reports in older data.
8. Sending the same thing again is always safe: it's never called different, and counts nothing twice.

## Other rules
- A spoiled part stays spoiled even if a restart later runs its missing step, because a loose part may have moved.
- Where tabs are assumed, each part is judged alone. So a cut that tabs hold for one part still spoils a skipped part inside that piece whose own steps all came earlier.
- A restart is on the same metal. Fresh metal is published as a new sheet.
- Parts can't share an edge, and a step can't cut an open line, since what's inside what would be a guess.
- A notice never gives a reason, but these hints of other work are allowed. When a notice arrives depends on how long the laser spends on other parts. A skipped part is spoiled when a contour around it is cut, even another customer's. And a reply may come a little later while the broker saves a large sheet's changes.
- A part's name needn't be unique beyond its sheet, so that a spoiled part can be made again under its name. A name on two sheets is two parts, each with its own notices. So a customer may hear `finished bracket` and then `spoiled bracket`, and can't tell which is which.
- A notice has only its number, a status and the part's name. It leaves out the sheet's name, which might name other customers, and each customer's notices are numbered separately.
- A part's owner needn't have a token yet, and their notices wait for them. So a misspelled owner isn't refused.
- An inbox belongs to a customer's name, so a name mustn't be passed on to another customer.
- Notices and the names of closed sheets are kept for good. An open sheet stays in memory until the shop closes it, even after its program ends, since a restart may follow.
- The sheet's own edge isn't a contour, and the outermost contours are parts. The shop can name itself as the owner of an offcut.
- When one report changes several of a customer's parts, their notices are in the order of those parts' outlines.
- A client has 10 seconds to begin signing in, and may then be silent for any time. One that stops reading what it's sent is dropped after a minute, and loses nothing.
- A customer may hold 32 connections. Their next is refused, and the older ones stay.
- No connections are reserved for the shop. Many customers together can fill the broker, which has about 700 under a limit of 1,024 open files. So can strangers who flood it from a private address, such as a proxy's, for as long as they keep that up.
- There's no limit on open sheets but memory.
- If the data folder goes back in time, the lost notices' numbers are used again. A customer who had them is told `ERR latest-notice-is` only until their inbox has grown back.
