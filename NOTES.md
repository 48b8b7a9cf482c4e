# Notes

## Open questions for the owner
SPEC.md leaves these open. Each is followed by what the broker does today.

- **Has a step been cut once the laser has "reached" it?** No, only the steps before it have. The shop reports the end of a program as the step after the last.
- **What spoils a part?** Coming loose while it's incomplete: one of its steps was skipped, and then its outline, or any contour around it, is cut. That's final, even if a restart later runs the missing step, because a loose part may have moved. Closing a sheet spoils its unfinished parts too.
- **What if the program itself cuts an outline before a hole in it,** or a hole before the part inside it? The broker takes it that tabs hold such a piece, so that cut doesn't spoil the part. But each part is judged alone, so the same cut does spoil a skipped part inside that piece whose own steps all came earlier.
- **What delays a part?** A skip over one of its uncut steps, or any restart while it's unfinished. Its owner is told of the first delay only.
- **Is a restart on the same metal?** Yes, so what was cut stays cut. Fresh metal is published as a new sheet.
- **May parts share an edge, or a step cut an open line?** No. Each step cuts one closed contour, and a sheet whose contours touch or cross is refused, since what's inside what would be a guess.
- **May a notice hint at what else is on the sheet?** Two things can. When a notice arrives depends on how long the laser spends on other parts. And a skipped part is spoiled when a contour around it is cut, even another customer's. A notice never gives a reason. A reply may also come a little later while the broker saves a large sheet's changes.
- **Is a part's name unique beyond its sheet?** No, so that a spoiled part can be made again under its name. A name that's finished on two sheets is two parts, and gets two notices. So with `bracket` on two sheets, a customer may hear `finished bracket` and then `spoiled bracket`, and can't tell which is which.
- **How many connections may one customer hold?** 32, so that one who leaks them can't shut out the shop. Their next is refused, and the older ones stay. Nothing is reserved for the shop, so many customers together can still fill the broker, which has about 700 connections under a limit of 1,024 open files. So can strangers who flood it from a private address, such as a proxy's, for as long as they keep that up.
- **How many sheets may be open?** As many as fit in memory, and the largest take about 10 MB each. Once it's nearly full, a report may get `ERR down` too, and closing a large sheet may drop the connection with nothing saved. The way out is to close small sheets, or to restart with a higher `STET_MEMORY`.
- **What if a different sheet or report is sent under a name or number that's been used?** It's refused just as a repeat is, and the first one stands. So a shop that sends a corrected sheet under the old name mustn't take `ERR sheet-exists` to mean that it was saved.
- **What if the data folder goes back in time,** as when a backup is restored? The lost notices' numbers are used again. A customer who had them is told `ERR latest-notice-is` until their inbox has grown back, and after that would miss the new notices under those numbers.

## Rules that must always hold
1. I'm told that my part is finished only when its outline and all of its holes have been cut.
2. No part of mine is counted twice, whatever is run or sent again. Finished and spoiled are final.
3. I receive nothing that names or describes another customer's parts, even by a number, an order or a refusal.
4. A hole belongs to the outline directly around it. A part inside that hole is a part of its own.
5. I hear when my part is finished, spoiled or delayed, in order, even if I was away or the broker crashed.
6. Only the shop can publish a sheet or say what the laser did.

## Other rules
- A notice has only its number, a status and the part's name. It leaves out the sheet's name, which might name other customers, and each customer's notices are numbered separately.
- A part's owner needn't have a token yet, and their notices wait for them. So a misspelled owner isn't refused.
- An inbox belongs to a customer's name, so a name mustn't be passed on to another customer.
- Notices and the names of closed sheets are kept for good. An open sheet stays in memory until the shop closes it, even after its program ends, since a restart may follow.
- The sheet's own edge isn't a contour, and the outermost contours are parts. The shop can name itself as the owner of an offcut.
- When one report changes several of a customer's parts, their notices are in the order of those parts' outlines.
- A client has 10 seconds to begin signing in, and may then be silent for any time. One that stops reading what it's sent is dropped after a minute, and loses nothing.
