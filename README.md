# Parts From Shared Sheets

This is a broker for a metal shop that cuts many customers' parts from one sheet. The shop's laser reports only which step of its program it has reached. The broker turns that into separate notices for each customer, who hears as their own parts are finished, spoiled or delayed, and hears nothing of anyone else's.

The shop publishes each sheet's contours, which are the closed paths that the laser cuts, with their cutting order and each part's owner. It then reports what the laser does. The broker works out which holes belong to which outlines, even where a part lies inside another part's hole. A part is finished once its outline and all of its holes have been cut.

The broker also keeps the customers' orders. Copies of a part count toward an order over any number of sheets, so the shop can ask what it still has to cut.

Its main rules are proved, and the rest is tested. [What's proved](#whats-proved) and [What's tested](#whats-tested) say which is which.

## Running it

These commands build the broker and start it, with a token for the shop and one for each of two customers. It keeps its orders, sheets and notices in the folder `data`.

    stet build
    export SHOP_TOKEN=example-token-for-shop
    export CUSTOMER_TOKENS=ann:example-token-for-ann,bob:example-token-for-bob
    tmp/main --listen 127.0.0.1:7000 --data data

To connect, run `nc 127.0.0.1 7000` in another terminal. If you don't have `nc`, this does the same:

    bash -c 'exec 3<>/dev/tcp/127.0.0.1/7000; cat <&3 & cat >&3; kill $!'

Send your `HELLO` line within 10 seconds. Ctrl-C ends the connection.

## An example

Start with a new data folder, connect, and type or paste the lines below. Leave out those marked `<`, which are the broker's replies.

The shop signs in, and places Bob's order for one washer.

    HELLO example-token-for-shop
    < OK shop
    ORDER bob po-7 washer 1
    < OK

It publishes a sheet. Steps 1 and 2 cut the washer's bore and outline. The washer lies in the window of a frame for Ann, which isn't part of any order. Steps 3 and 4 cut that window and the frame's outline.

    SHEET monday-1
    CONTOUR 1 45,45 55,45 55,55 45,55
    CONTOUR 2 30,30 70,30 70,70 30,70
    CONTOUR 3 20,20 80,20 80,80 20,80
    CONTOUR 4 0,0 100,0 100,100 0,100
    PART 2 bob washer po-7
    PART 4 ann frame
    END
    < OK steps 4 parts 2

The shop numbers its reports on each sheet. The first says that the laser skipped step 1, and the second that it ran to the end. The washer was cut loose without its bore, so it's spoiled, and Bob's order is one short.

    SKIP monday-1 1 1 1
    < OK
    REACHED monday-1 2 5
    < OK
    STATUS monday-1
    < OK step 5 next-report 3 waiting 0 delayed 0 finished 1 spoiled 1
    CLOSE monday-1 3
    < OK
    SHORTAGES
    < OK short 1
    < SHORT bob po-7 washer 1

The shop cuts another washer from a second sheet, and then nothing is short.

    SHEET monday-2
    CONTOUR 1 15,15 25,15 25,25 15,25
    CONTOUR 2 0,0 40,0 40,40 0,40
    PART 2 bob washer po-7
    END
    < OK steps 2 parts 1
    REACHED monday-2 1 3
    < OK
    CLOSE monday-2 2
    < OK
    SHORTAGES
    < OK short 0

Now open a new connection as Bob, and ask for all of his notices. Had he been subscribed all along, he'd have had each one as it arose.

    HELLO example-token-for-bob
    < OK customer bob
    SUBSCRIBE 0
    < OK latest 4
    < NOTICE 1 delayed washer po-7 0 of 1
    < NOTICE 2 spoiled washer po-7 0 of 1
    < NOTICE 3 finished washer po-7 1 of 1
    < NOTICE 4 complete po-7

On a connection of her own, Ann hears only of her frame.

    HELLO example-token-for-ann
    < OK customer ann
    SUBSCRIBE 0
    < OK latest 1
    < NOTICE 1 finished frame

## The protocol

Requests and replies are lines of words, sent over TCP. A connection begins with `HELLO token`, where the token is the rest of the line. A name is 1 to 64 of `A-Z a-z 0-9 - _ .`, and case matters.

A client has 10 seconds to begin signing in, and one that's too slow to sign in is dropped with no reply. Once signed in, it may be silent between requests for any time. Within a request it may be silent for 60 seconds, and the whole request, such as a sheet from `SHEET` to `END`, has to arrive in 5 minutes. A client that reads nothing for a minute while the broker has more to send is dropped, and a very slow reader of a long backlog may be too. It loses nothing, and can subscribe again from its last number.

### The shop

`ORDER customer order part quantity part quantity …` places an order, and gets `OK`. Each pair is an item. An order has up to 1,000 items, and a quantity is from 1 to 1,000,000. Each customer's order names are separate, and are used for good. Nobody gets a notice.

`REDUCE customer order part quantity` lowers an item's quantity, and gets `OK`. That's its quantity from then on, in notices and in `SHORTAGES`, whatever copies are on sheets or already finished. Those that aren't needed are spares. The quantity that it already has gets `OK` too, but changes nothing and makes no notice. A quantity can go as low as the item's count of finished copies, and one below that gets `ERR finished-is d`. That's the only guard against a mistyped reduction. Any other slip is accepted and can't be undone, and the cure is to place another order for the missing parts.

A sheet is `SHEET name`, then the lines below, then `END`. It gets one reply.

| Line | Meaning |
|-|-|
| `CONTOUR step x,y x,y …` | The closed path that this step cuts. Send steps 1, 2, 3 and so on, in order. Coordinates are whole numbers in any one unit, such as micrometers. Send a curve as short straight edges. |
| `PART step customer part` | That step's contour, already sent, is the outline of this customer's part. Each outline needs one, and holes have none. |
| `PART step customer part order` | The same, but it's a copy of that item. Copies may share their name with any part on the sheet, and there may be more than were ordered. |

Each report on a sheet has a number `n`, which counts from 1. The laser starts at step 1.

| Line | Meaning |
|-|-|
| `REACHED sheet n step` | The laser has cut every step from where it was up to, but not including, this one. The step after the last is the end of the program. |
| `SKIP sheet n first last` | It has passed over these steps without cutting. It has to be at `first`, so report that beforehand. |
| `RESTART sheet n step` | It has gone back to this step. What was cut stays cut. |
| `CLOSE sheet n` | The sheet has left the machine. |

`WITHDRAW sheet` takes back an open sheet that has no accepted report, and gets `OK`. Nobody gets a notice, its copies stop counting in `SHORTAGES`, and from then on it's a closed sheet.

**To correct a sheet,** withdraw it, and publish the corrected one under a new name. Don't use `CLOSE` for that, since it tells each owner that their part is spoiled. Once a report has been accepted, even one that cut nothing, `CLOSE` is the only way.

`STATUS sheet` gives the laser's step, the next report's number and a count of the parts. `OK` means that a change is on disk.

`SHEETS` gets `OK open k`, and then a line for each open sheet, all as of one moment and sorted by name in byte order. A line is `OPEN`, the name, and the words that follow `OK` in its `STATUS`.

`SHORTAGES` gets `OK short k`, and then k lines of `SHORT customer order part count`, all as of one moment. The count is the item's quantity, less its finished copies, less its waiting and delayed copies on open sheets. Only counts above zero are listed, sorted by customer, order and part, in byte order. A skipped copy isn't short until it's spoiled, so use `SHEETS` to find any sheet that you forgot to close.

### Sending again

If no reply comes, it's always safe to send the same order, reduction, sheet, report or withdrawal again. A repeat counts nothing twice, and is never called different. The shop may take just three refusals to mean "already saved":

- `ERR order-exists`. The customer has an order of that name that was placed with the same items and quantities, listed in any sequence. It may be complete, or have been reduced since, and any reductions stand.
- `ERR sheet-exists`. The same sheet is open under that name: it has as many steps and the same parts, each with the same owner, name, order or lack of one, outline step, hole steps and cuts that set it loose. Coordinates and the order of `PART` lines don't otherwise matter.
- `ERR next-report-is n`, if the report's own number is at least 1 and less than `n`. A report with that number, verb and steps was accepted. With any other number, the report wasn't saved.

A repeated `REDUCE` gets `OK`, or `ERR quantity-is q` if the item has been lowered further since. That refusal gives the quantity that's on disk, and doesn't say whether the request was ever accepted.

There's one limit. Reports that were accepted by a version of the broker without `report-differs` weren't kept, and can't be compared. Any report under one of their numbers gets `ERR next-report-is n`.

`ERR order-differs`, `ERR sheet-differs` and `ERR report-differs` mean that something else is saved under that name or number, and that it stands. They close the connection, so lines already sent behind them aren't run. So does any fault in a sheet that's sent under an open sheet's name. To correct a sheet, withdraw it and use a new name.

`ERR sheet-closed` doesn't mean "already saved". A closed sheet keeps only its name, so nothing is compared. A repeated `WITHDRAW` gets it too, and it doesn't say whether the sheet was withdrawn or closed.

### A customer

`SUBSCRIBE after` sends every notice after the one with that number, and then each new one, as `NOTICE number status part`. Each customer's notices are numbered separately, and none names a sheet or gives a reason. Begin with 0, and after a break give the last number that you dealt with. Once subscribed, `PING` gets `OK`.

| Status | When |
|-|-|
| `finished` | The part's outline and all of its holes have been cut. This is final. |
| `spoiled` | It was cut loose, by its outline or a contour around it, while one of its steps was still skipped. Or its sheet was closed first. This is final, even if a restart runs the missing step, since a loose part may have moved. A cut that the program makes before the part's last step doesn't set it loose, since tabs must be holding it. |
| `delayed` | One of its uncut steps was skipped, or the laser restarted, but it can still be finished. This is said once at most. |

A copy's notice is `NOTICE number status part order done of quantity`, such as `NOTICE 7 finished bracket po-7 12 of 30`. `done` counts the item's finished copies on all sheets, as of that notice. An item is full when `done` reaches its quantity. From then on, even within that report, its other copies are the shop's spares, which make no notices, though `STATUS` counts them. Directly after the notice that fills an order's last unfilled item comes `NOTICE number complete order`.

A reduction's notice is `NOTICE number reduced part order done of quantity`, with the new quantity, such as `NOTICE 9 reduced bracket po-7 12 of 20`. Earlier notices read as they did. Had that item been reduced to 12, it would be full, and `complete` would follow if it was the order's last unfilled one. An item that's already full can't be lowered.

### Errors

These change nothing, and the connection stays open, except that those from `empty-sheet` to `not-ordered` close it if the sheet has an open sheet's name:

| `ERR …` | Why |
|-|-|
| `order-exists` | The customer already has the same order under this name. |
| `no-such-item` | `REDUCE` named an order that the customer doesn't have, or an item that isn't in it. |
| `quantity-is q` | `REDUCE` asked for more than the item's quantity, which is `q`. |
| `finished-is d` | `REDUCE` asked for less than the item's `done`, which is `d`. |
| `sheet-exists` | The same sheet is already open under this name. |
| `no-such-sheet`, `sheet-closed` | No sheet has this name, or a closed one has. That takes no more reports, and its name can't be used again. |
| `sheet-started` | `WITHDRAW` named a sheet that has an accepted report. |
| `empty-sheet` | It has no contours. |
| `contours-touch a b` | These contours touch or cross, or one does that to itself. So parts can't share an edge, and a step can't cut an open line. |
| `no-owner step`, `not-an-outline step` | An outline has no `PART` line, or a hole has one. |
| `too-deep step` | The part has more than 32 contours around it. |
| `not-ordered step` | It's the first copy whose customer has no such order, or no such item in it. This comes after the sheet's other faults, and before `sheet-exists`, `sheet-differs` and `sheet-closed`. |
| `next-report-is n` | The report is a repeat, or its number is neither used nor the next. |
| `no-such-step`, `laser-is-at step` | The report doesn't fit the program, or the laser's position. |
| `latest-notice-is number` | `SUBSCRIBE` named a notice that there hasn't been. |

These close the connection:

| `ERR …` | Why |
|-|-|
| `bad-token`, `too-many-tries` | The sign-in failed. |
| `too-many-connections` | This customer already has 32 connections open. |
| `bad-command`, `bad-name`, `bad-number`, `bad-point`, `too-few-points` | The line is malformed, or isn't one that this client may send. A coordinate has to be within a billion of zero, and a quantity from 1 to 1,000,000. |
| `out-of-order`, `duplicate-part` | A `CONTOUR` isn't the next, or a `PART` comes before its contour, or repeats a step or a customer's name for a part with no order. Or an `ORDER` lists a part twice. |
| `too-large` | A sheet may have 20,000 steps and 500,000 points, and a line of it 1 MiB. An order may have 1,000 items. |
| `too-slow` | A request paused for 60 seconds, or took 5 minutes to arrive. Nothing of it is saved. |
| `order-differs` | The customer has a different order under this name. Nothing is changed. |
| `sheet-differs` | A different sheet is open under this name. Nothing is changed. |
| `report-differs` | A different report was accepted under this number. Nothing is changed. |
| `down` | The broker is full, or its disk failed. A change may or may not have been saved, so send it again. |

## Looking after it

### Tokens and the network

Make each real token from 16 random bytes or more. To add or withdraw one, restart the broker.

The broker doesn't speak TLS, so put a TLS proxy in front of it for customers outside your network. Have the proxy limit each address's connections, since the broker sees only the proxy's address.

### Memory

Nothing but memory and disk limits the number of orders or open sheets. Orders, reductions, notices and the names of closed sheets are kept for good.

- Open sheets stay in memory, and the largest take about 10 MB each. Closing one briefly takes about 65 MB for each million reports that it has.
- An order's items stay in memory until they're full, at about 150 MB a million with long names.
- `SHORTAGES` briefly takes about 600 MB for each million lines. When memory is short, it may drop the connection with no reply.

When memory is nearly full, the log says so. Orders, reductions, sheets and reports may then get `ERR down`, and closing a large sheet may drop the connection with nothing saved.

Restart the broker with a higher limit, as in `STET_MEMORY=2G`. By default it has all of the machine's or the container's memory, so that may have to grow. Or have the shop close the sheets that it's done with, smallest first, but no others, since closing spoils any unfinished part. The shop then sends again whatever didn't get `OK`.

### Restoring and upgrading

After you restore older data, every customer must start again from `SUBSCRIBE 0`. The lost notices' numbers are used again, so a customer who carries on from their last number can miss new ones. They get `ERR latest-notice-is` only until their inbox has grown back to that number. The shop has to send again what was lost, and `STATUS` shows how far each sheet has got.

After a kill, a copy of the data that's been cut short isn't refused. It opens as older data, so the same advice applies.

Before you upgrade from a broker without `REDUCE`, back up the data folder. This one opens the older data, but the older one won't open it again.

## What's proved

The proofs cover what the broker decides once it has read a request. They assume that nothing panics, that the store's tables work as documented, and that memory and disk don't run out. They don't cover converting an older broker's data.

For every rule below, these are only tested:
- Reading a request's lines, with their limits, and turning them into the right change.
- Sending the shop the right reply for what was decided, and closing the connection after an error.
- That `OK`, or the refusal of a repeat, comes only once the change is on disk, and that the change survives a crash.

**From a sheet's contours to its parts.** One contour is inside another if a ray from any of its corners crosses an odd number of the other's edges (src/inside.stet). On any sheet that's accepted:
- The parts are those that the shop named, once each, and every contour is either a part's outline or a part's hole.
- A part's holes are exactly the contours directly inside its outline.
- The cuts that set a part loose are exactly its outline and the contours around it, less those that the program makes before the part's last step.

That `contours-touch` comes exactly when contours touch is only tested.

**From a report to notices.**
- A step counts as cut once the shop reports that the laser has run through it, in no other way, and for good.
- A part is called finished only when its outline and all of its holes are cut, and then at once, unless it was spoiled. Finished and spoiled never change.
- A part is spoiled or delayed exactly as the table of statuses says. A `REACHED` that covers many steps changes each part just as two shorter ones would.
- Each change of status adds one notice to the end of that part's owner's inbox, in order, unless the part is a spare. The only other notices say that an item is reduced or an order is complete.

**Orders.**
- An order is stored exactly when its name is new for that customer. Otherwise nothing changes: it's `order-exists` if it has the items and quantities that were first placed, and `order-differs` if not.
- An item's `done` goes up by one for each finished copy, as far as its quantity. It changes in no other way.
- A copy's notice has `done` as of that copy. Once the item is full, its copies make no notices.
- A customer's inbox says once that an order is complete if every item is full, and otherwise never. That comes directly after the notice that filled the last item.

**Reductions.**
- A reduction is refused as `no-such-item` exactly when the item wasn't ordered, as `quantity-is`, with the item's quantity, exactly when it asks for more, and as `finished-is`, with the item's `done`, exactly when it asks for less than that. Those change nothing, and nor does asking for the same quantity.
- Any other quantity becomes the item's. Its customer gets one `reduced` notice, with its `done` and the new quantity, and then `complete` if that's due. Nobody gets anything else.
- A reduction changes no other item and no sheet, and never adds to what's short.

**Shortages.**
- An item is short by its quantity, less its finished copies, less its waiting and delayed copies on open sheets. Each item that's short is listed once, in order and with that number, and no other is.
- Publishing as many copies as are listed leaves nothing short, and a report can make an item short again only by spoiling a copy.
- When nothing is short, and no copy is waiting or delayed, every order is complete.

**Sheets, reports and repeats.** "Sheet" here means one with no fault in its contours or `PART` lines.
- A sheet is stored exactly when its copies were ordered and its name is new. If a copy wasn't ordered, the lowest such step is named. That never happens to a repeat of an open sheet.
- If its copies were ordered but its name is used, it's `sheet-exists` when the same sheet is open, `sheet-differs` when another is, and `sheet-closed` when that one is closed. Two sheets that count as the same would lead to the same notices, for any report.
- A report is applied exactly when its sheet is open, it has the next number, and it fits the laser's position. The report and the sheet's new progress are kept until `CLOSE`, and after that just the sheet's name.
- On an open sheet, a report is `report-differs` exactly when a different one is kept under its number. Otherwise it's `next-report-is` exactly when its number isn't the next.
- The list for `SHEETS` has each open sheet once, in order, and no other. Its words for a sheet are the ones that `STATUS` gives. That those words are right is only tested.
- A refusal changes nothing. Neither a sheet nor a report changes another sheet, and an order changes no sheet or inbox.

**Withdrawals.**
- A sheet is withdrawn exactly when it's open and has no accepted report. Otherwise nothing changes, and the refusal is the one in the table of errors.
- Until its first report, all of a sheet's parts are waiting. Withdrawing it makes no notice and closes it, so no report on it is ever applied.
- Its copies no longer count against what's short. No item's `done` or quantity changes, and nor does another sheet.

**What's never undone.**
- No notice is altered or removed, and an inbox has no gaps.
- A finished or spoiled part stays so, and a closed sheet stays closed.
- No item is removed or has its quantity raised, and the record of how it was placed never changes. Its `done` never goes down.

**Privacy** (src/privacy.stet).
- What's added to a customer's inbox depends only on their own orders and parts, on which cuts set those parts loose, and on what the laser does on their sheets. Other parts' names, owners and statuses make no difference. Nor do other customers' orders, reductions, sheets or inboxes, or whether those sheets are withdrawn.
- The reply to `SUBSCRIBE`, even a refusal, and each batch of notices depend only on that customer's inbox. A batch has the notices that follow the number asked for, with just the words given above.
- A customer's connection reads no other inbox, no sheet's progress, no list of sheets and no shortages. Until an error closes it, it's sent only those replies, its greeting and `OK`.

Other customers' work can still show in three ways:
- A skipped part is spoiled when a contour around it is cut, even another customer's. So the same reports can spoil a part that's inside someone else's, and only delay one that's beside it.
- A sheet is refused whole, so anyone's `not-ordered` copy holds up all of its parts until the shop mends it.
- Nothing is proved or tested about what the timing of a notice or a reply gives away.

It's only tested that a customer hears the same when other parts give their steps different numbers, that each batch starts where the last one ended, and that a subscriber is sent a new notice without asking.

**Who may do what.** Only a connection that passed the check of the shop's token can place or reduce an order, publish or withdraw a sheet, report, or ask for `STATUS`, `SHEETS` or `SHORTAGES`. A customer gets the name that the check of their token returned. That check is the library's. It's only tested here, as are giving it the right tokens and the limits on wrong tries and on connections.

## What's also checked at run time

The store refuses any change that would alter or remove a notice, undo a finished or spoiled part, reopen a closed sheet, remove an item, alter the record of how it was placed, raise its quantity, lower that below its count, or lower its count.

## What's tested

`stet prove` checks the proofs, and `stet test --scripts` runs the tests. Most tests that run the whole broker give it a simulated network, disk and clock. Those under "Size and speed" run the built program.

**Sheets and reports.**
- The geometry is compared with a slow model on random sheets. Everything from a sheet's lines to the inboxes is compared with a model of the cutting bed.
- The replies to random reports, under every number, are compared with the shop's own record of what got `OK`.
- Random withdrawals, among reports and power failures, are compared with the same record. So is the list of open sheets after each request, and nobody may hear of a withdrawn one.

**Orders.** The shortages, and the notices of copies and reductions, are compared with a model that counts every copy again after each random request.

**Privacy.** A customer has to be sent the same whether her parts are cut alone or among random others. Those lie beside hers, inside them and around them, with other shapes, owners, names, orders, reductions and notices. A part around hers is always cut first, on tabs, so it never sets hers loose.

**The protocol and connections.** The tests cover parsing, sign-in and each customer's share of the connections. They try a client that falls silent at any byte, and a subscriber who stops reading. They also run the example above.

**Races and failures.** Simulations try clients that act at once, crashes, power failures and a full disk. The built program is also killed and started again.

**Size and speed.**
- The largest sheets, orders and withdrawal are tried, and so is reducing every item of the largest order. The hardest such sheet takes about 2 seconds and 65 MB.
- A report is timed after 20,000 others, and both a report and `SHORTAGES` after 20,000 complete orders. `SHEETS` is tried with 20,000 open sheets, and timed after as many closed ones.
- The broker has to serve 200 subscribers, and to let others in while a customer leaks connections.
- The shop and another customer have to sign in within 2 seconds while one customer, on 30 connections, replays 135,000 notices, gives up on them or floods the broker.

## The code

The modules are in src/.
- A sheet goes from `drawing` (its lines) through `nesting` (what's inside what) to `layout` (its parts).
- A report goes through `laser` (what's cut), `progress` (what that means for each part) and `orders` (what it adds to each count) to `inboxes`.
- `state` joins those in the store, with `history` (each open sheet's reports). `store_rules` has what the store checks of every change.
- `session` and `sign_in` hand each connection to `shop`, or through `admission` (each customer's share of the connections) to `subscriber`, which gets its replies from `feed`. `refusal` has every error.

src/specs/ has the terms that the claims of `orders` and `state` use, and src/proofs/ has the longer proofs' steps. A module's own tests are beside it. The tests that run the whole broker are in src/scenes/, by subject, and the scripts for the built program are in test/. NOTES.md has the rules that must always hold, and any open question.
