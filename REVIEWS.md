# Reviews

## 2027-01-08, at 37215d6 (after `REDUCE`)

**No bug found.**

### What I tried
All of it was on the built program.
- 120 random runs of 500 turns against a model written for this review: orders, reductions, nested sheets with tabs, skips, restarts, repeats and 2,107 kills. Every reply, shortage and inbox agreed.
- 21,324 sheets on a small grid, against a check of every pair of edges for touching and nesting.
- Ten shop connections and a subscriber at once, with rival reductions and reports, through kills and SIGTERMs. Each reduction and `complete` was heard once.
- The limits of numbers and names, tabs and CRLF, a `REDUCE` line cut off in its quantity, and the shop's commands from a customer and from a stranger.
- The largest input: one report that completes 20,000 customers' orders (0.2 s), 20,000 parts reported a step at a time (9 s), and a million shortages (1 s).
- Data from three older builds, a folder reached through a link, a second broker on the same folder, a folder replaced while in use, damaged files, a limit on file size, and full memory.

### For the owner to decide
None of these breaks a rule, and README.md or NOTES.md names all but the last two. Each could hurt a user.
1. **A mistyped reduction can't be undone, and tells the customer that they're done.** With 12 of 300 finished, `REDUCE ann po a 3` (meant as 30) gets `OK`. Ann hears `reduced a po 3 of 3` and `complete po`, and `SHORTAGES` lists nothing. `REDUCE ann po a 30` then gets `ERR quantity-is 3`. The ticket doesn't cover a reduction below the count. Should it be refused?
2. **A restore loses a reduction, and the customer can miss a notice.** Back up after `ORDER ann po a 300`. Send `REDUCE ann po a 30`, which Ann hears as notice 1. Restore, and finish a copy. Her `SUBSCRIBE 1` gets `OK latest 1`, so she never sees the new notice 1, `finished a po 1 of 300`. `SHORTAGES` asks for 299 until the shop sends the reduction again.
3. **Another customer's part can change what I hear.** Take README.md's example sheet, and send `SKIP monday-1 1 1 2`, `REACHED monday-1 2 5`, `RESTART monday-1 3 1` and `REACHED monday-1 4 3`. Bob hears `delayed` and then `spoiled`. With Ann's frame beside his washer, he hears `delayed` and then `finished`. That's true of the metal, but it hints that he was nested in something.
4. **Customers can shut the shop out.** Under a limit of 1,024 open files, 22 customers with 32 connections each filled the broker, and the shop's sign-in got `ERR down`.
5. **`SHORTAGES` fails long before orders are refused.** With `STET_MEMORY=128M` and the longest names, it reset the connection with no reply each time from 200,000 unfilled items on. Orders were accepted up to 1.5 million. README.md gives the memory that it takes, but not this result.
6. **After a kill, a data file that's been cut short opens as older data.** With the journal cut in half, as by an unfinished copy, the broker started without 120,020 notices and 20 reductions that had got `OK`. Its log said only that it had removed 64,994 bytes of incomplete lines. Item 2 then applies. After a clean stop, the same damage is refused.
