# Reviews

Cases 1 and 7 to 10 have since been mended. The owner lets cases 2 to 6 stand.

## 2027-01-08, at 37215d6 (after `REDUCE`)

**No bug found.**

### What I tried
All of it was on the built program.
- 120 random runs of 500 turns against a model written for this review: orders, reductions, nested sheets with tabs, skips, restarts, repeats and 2,107 kills. Every reply, shortage and inbox agreed.
- 21,324 sheets on a small grid, against a check of every pair of edges for touching and nesting.
- Ten shop connections and a subscriber at once, with rival reductions and reports, through kills and SIGTERMs. Each reduction and `complete` was heard once.
- The limits of numbers and names, tabs and CRLF, a `REDUCE` line cut off in its quantity, and the shop's commands from a customer and from a stranger.
- The largest input: one report that completes 20,000 customers' orders (0.2 s), 20,000 parts reported a step at a time (9 s), and a million shortages (1 s).
- Data from three older builds, a folder reached through a link, a second broker on the same folder, a folder replaced while in use, damaged files, a limit on file size, and full memory.

### For the owner to decide
None of these breaks a rule, and README.md or NOTES.md names all but the last two. Each could hurt a user.
1. **A mistyped reduction can't be undone, and tells the customer that they're done.** With 12 of 300 finished, `REDUCE ann po a 3` (meant as 30) gets `OK`. Ann hears `reduced a po 3 of 3` and `complete po`, and `SHORTAGES` lists nothing. `REDUCE ann po a 30` then gets `ERR quantity-is 3`. The ticket doesn't cover a reduction below the count. Should it be refused?
2. **A restore loses a reduction, and the customer can miss a notice.** Back up after `ORDER ann po a 300`. Send `REDUCE ann po a 30`, which Ann hears as notice 1. Restore, and finish a copy. Her `SUBSCRIBE 1` gets `OK latest 1`, so she never sees the new notice 1, `finished a po 1 of 300`. `SHORTAGES` asks for 299 until the shop sends the reduction again.
3. **Another customer's part can change what I hear.** Take README.md's example sheet, and send `SKIP monday-1 1 1 2`, `REACHED monday-1 2 5`, `RESTART monday-1 3 1` and `REACHED monday-1 4 3`. Bob hears `delayed` and then `spoiled`. With Ann's frame beside his washer, he hears `delayed` and then `finished`. That's true of the metal, but it hints that he was nested in something.
4. **Customers can shut the shop out.** Under a limit of 1,024 open files, 22 customers with 32 connections each filled the broker, and the shop's sign-in got `ERR down`.
5. **`SHORTAGES` fails long before orders are refused.** With `STET_MEMORY=128M` and the longest names, it reset the connection with no reply each time from 200,000 unfilled items on. Orders were accepted up to 1.5 million. README.md gives the memory that it takes, but not this result.
6. **After a kill, a data file that's been cut short opens as older data.** With the journal cut in half, as by an unfinished copy, the broker started without 120,020 notices and 20 reductions that had got `OK`. Its log said only that it had removed 64,994 bytes of incomplete lines. Item 2 then applies. After a clean stop, the same damage is refused.

## 2027-01-08, at 5a9ba20 (a second look, where the first didn't)

**No bug found.**

### What I tried
All of it was on the built program.
- Enough data for the tables on disk to be written and merged: 1,347 orders and 6.7 million notices, through 74 kills and resends. Every notice was right, and no request took over 0.1 s.
- Slow and failing syncs and writes. No `OK`, notice or refusal of a repeat came before the sync, and no reduction was lost or heard twice.
- 15 copies of the folder while in use, a backup copied over newer data, and table files that were missing, cut short or had a bit flipped. Each copy opened with whole changes only, and each damage was refused or got `ERR down`.
- 400,000 notices from each of two older builds, with kills during the upgrade, and then the older build on the new data.
- 150 sheets of curved contours, built from a known nesting, with random skips and coordinates near the limit. Also 19,968 copies inside 32 contours, with the longest names.
- 16 token settings, odd spaces in `HELLO`, names such as `END` and `complete`, half-closed connections, and an error early in a 44 MB sheet.
- Silent and slow clients for over five minutes, a customer who floods, 9,000 subscribers, and README.md's cure for full memory.

### For the owner to decide
The numbers go on from the last review's. Each case could hurt a user.

7. **A mistaken sheet can't be withdrawn.** Send `ORDER ann po a 5`, and sheet `w` with five copies and `bob anns-lid`, whose owner is a slip. Correct it as README.md says, under a new name, with three copies and `ann anns-lid`, and cut that. While `w` stays open, `SHORTAGES` lists nothing, though Ann is two short. After `CLOSE w 1` it's right, but Ann hears `spoiled` five times for metal that was never cut, and Bob hears `spoiled anns-lid`, the name of Ann's part. All of that follows the rules. Should the shop be able to drop a sheet that has no reports, with no notices?
8. **One customer who keeps replaying a long inbox holds up the shop's sign-in.** Ann had 135,000 notices, and sent `SUBSCRIBE 0` on one new connection after another. With 8 at a time, the shop's `HELLO` waited up to 6 s, and with 30, up to 38 s. When her 30 gave up waiting after 2 s and tried again, 10 of the shop's 49 sign-ins got `ERR down`. A shop that was already signed in was answered within 0.2 s. It's the server library's way of holding off callers, and unlike case 4 it needs no full broker.
9. **A client can't be silent "for any time", as NOTES.md says, in the middle of a request.** After `SHEET a`, one `CONTOUR` line and 60 s of silence, the connection closes with no reply, and the sheet isn't saved. It also closes after half a line, or when a sheet takes over five minutes to arrive, as it might by hand. The limits look deliberate, but no document gives them. A subscriber who was steadily reading 20 notices a second from a long backlog was also reset, and one who read 100 wasn't.
10. **A skipped copy isn't short until its sheet is closed, even after the program ends.** Send `ORDER ann po a 1`, a sheet `d` with just that copy, and `SKIP d 1 1 1`. `SHORTAGES` lists nothing until `CLOSE d 2`. That's the stated rule, but no command lists the open sheets, so a forgotten one hides the shortage for good.
