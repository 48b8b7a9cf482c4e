// These tests run the real main on a simulated network, disk and clock.
import net
import tasks
import server/scenarios {
  checkpoint, close, power_loss, send_sigterm, set_disk_fault, start, wait, write_bytes,
}
import ./neighbors
import ./samples { published, row_of, square, upload }
import ./scenes/harness {
  connect, expect_cut_off, expect_last_reply, expect_notices, expect_open, expect_shortages,
  receive, restart, restart_after_power_loss, send, subscribe, token_of, with_broker, with_orders,
  with_settings, with_sheet, with_three_lids,
}

with scenarios

test "a stranger can't publish a sheet" {
  with_broker(() => {
    (greeting, error) = each(("", "ERR bad-command"), ("HELLO guess\n", "ERR bad-token"))
    expect_last_reply(write_bytes("stranger", "{greeting}{upload("s")}\n", 1s), error)

    connect("shop")
    expect send("shop", upload("s")) == published
  })
}

test "only a client that has signed in may stay silent" {
  with_broker(() => {
    connect("shop")
    expect write_bytes("stranger", "", 2m).is_closed()
    wait(10m, jumps: 10)
    expect send("shop", upload("s")) == published
  })
}

test "a customer can't use the shop's commands, or ask for another's notices" {
  with_sheet(() => {
    for command in [
      "REACHED s 1 7",
      "CLOSE s 1",
      "STATUS s",
      "WITHDRAW s",
      "STATUS x",
      "SHEET x",
      "SUBSCRIBE bob 0",
      "ORDER ann po-7 lid 1",
      "REDUCE ann po-7 lid 1",
      "SHORTAGES",
      "SHEETS",
    ] {
      connect("ann")
      expect send("ann", command) == "ERR bad-command"
      expect subscribe("ann") == "OK latest 0"
      expect send("ann", command) == "ERR bad-command"
    }
  })
}

test "the broker won't start if a customer has the shop's token, or an impossible name" {
  with_broker(() => {
    send_sigterm()
    since = checkpoint()
    start(["CUSTOMER_TOKENS={each("ann:{token_of("shop")}", "a/b:{token_of("ann")}")}"])
    expect since.exit_codes() == [2]
  })
}

// ## Tokens

// The simulated network is private, and wrong tokens are only counted at a public address.
type PublicPeer {}

PublicPeer is Net {
  fn peer_key(self, _c: net.Conn) -> net.PeerKey? {
    net.PeerKey { network: 1, subnet: 1, is_public: true }
  }

  forward listen, listen_as, accept, connect, connect_public, read, write, write_pieces
  forward write_counted, read_some, peek, write_some, wait_for_any, wait_for_close, bytes_written
  forward unacked_bytes, cancel_on_close, shutdown, cancel_holder, close, reset_on_close, is_open
  forward keep_open, attach_to_task
}

fn with_tokens(shop: Str, ann: Str, scenario: fn()) {
  with_settings("SHOP_TOKEN={shop}", "CUSTOMER_TOKENS=ann:{ann}", scenario)
}

// Returns the reply to HELLO on a new connection.
fn try_token(token: Str) -> Text {
  reply = send("caller", "HELLO {token}")
  close("caller")
  reply
}

test "the shop can sign in again and again with a short token" {
  with Net = PublicPeer {} {
    with_tokens(shop: "short", ann: "brief", () => {
      for _ in 0..40 { expect try_token("short") == "OK shop" }
    })
  }
}

test "a token may have spaces in it" {
  with_tokens(shop: "correct horse battery staple", ann: token_of("ann"), () => {
    expect try_token("correct horse battery staple") == "OK shop"
  })
}

table TokenPiece | text: Str {
  letter         | "x"
  space          | " "
  symbols        | "+/=:"
  accent         | "é"
  command        | "HELLO"
}

type TokenPieces = List<TokenPiece> where it.size <= 10

test "any token that the broker starts with signs in, and only as a whole" (
  pieces: TokenPieces,
  is_longest: Bool,
) {
  middle = pieces.map(piece => piece.text).join("")
  body = if is_longest { middle + "x".repeat(16_384 - 2 - middle.size) } else { middle }
  with_tokens(shop: "s{body}s", ann: "a{body}a", () => {
    expect try_token("s{body}s") == "OK shop"
    expect try_token("a{body}a") == "OK customer ann"
    expect try_token("s{body}a") == "ERR bad-token"
  })
}

type Visitor = shop | ann | guesser
type Visits = List<Visitor> where it.size <= 29

test "each wrong token uses one of an address's 30 tries, and a right one uses none" (
  visits: Visits,
  is_shop_long: Bool,
) {
  (shop, ann) = if is_shop_long { (token_of("shop"), "brief") } else { ("short", token_of("ann")) }
  guesses_left = 29 - visits.count(it => it is :guesser)
  with Net = PublicPeer {} {
    with_tokens(shop, ann, () => {
      began = checkpoint().at
      for visitor in visits + List.filled(guesses_left, Visitor.guesser) + [Visitor.shop, :ann] {
        match visitor {
          :shop => expect try_token(shop) == "OK shop"
          :ann => expect try_token(ann) == "OK customer ann"
          :guesser => expect try_token("guess") == "ERR bad-token"
        }
      }

      // It gains a try every 2 seconds. Once it has none left, only a long token gets in.
      var guesses = 29
      while try_token("guess") == "ERR bad-token" {
        guesses += 1
        expect guesses <= 30 + (checkpoint().at - began) / 2000
      }

      expect try_token(if is_shop_long { shop } else { ann }).starts_with("OK")
    })
  }
}

// ## Slow requests

test "a request that stops for a minute is told that it's too slow, and isn't saved" {
  with_broker(() => {
    connect("shop")
    part = each("SHEET s\nCONTOUR 1 {square(0, 0, 10)}\n", "ORDER ann po-7 lid 1")
    expect write_bytes("shop", part, 59s).bytes() == ""
    expect_last_reply(write_bytes("shop", "", 2s), "ERR too-slow")

    connect("shop")
    expect_open([])
    expect_shortages([])
  })
}

test "a sheet that's still arriving after five minutes is told that it's too slow, and isn't saved" {
  with_broker(() => {
    connect("shop")
    for line in upload("s").lines()[..6] {
      expect write_bytes("shop", "{line}\n", 49s).bytes() == ""
    }

    expect_last_reply(write_bytes("shop", "", 7s), "ERR too-slow")
    connect("shop")
    expect send("shop", upload("s")) == published
  })
}

type Offset = Int where 0 <= it <= 100

// Each of a user's requests, with its reply.
fn requests_of(user: Str) -> List<(Text, Text)> {
  greeting = "HELLO {token_of(user)}\n"
  if user == "ann" {
    return [(greeting, "OK customer ann"), ("SUBSCRIBE 0\n", "OK latest 0"), ("PING\n", "OK")]
  }

  [
    (greeting, "OK shop"),
    ("ORDER bob po lid 1\r\n", "OK"),
    ("SHEET t\nCONTOUR 1 0,0 2,0 0,2\nPART 1 bob lid po\nEND\n", "OK steps 1 parts 1"),
    ("WITHDRAW t\n", "OK"),
  ]
}

test "wherever a client falls silent, it either stays connected or is told why not" (
  is_shop: Bool,
  index: Offset,
  offset: Offset,
  is_one_write: Bool,
) {
  user = if is_shop { "shop" } else { "ann" }
  requests = requests_of(user)
  whole = requests[..index % requests.size]
  (next, next_reply) = requests[whole.size]
  begun = next[..offset % next.size]
  with_broker(() => {
    pieces = whole.map(it => it.0) + [begun]
    writes: List<Text> = if is_one_write { [pieces.join("")] } else { pieces }
    replies = writes.map(text => write_bytes(user, text, 1s).bytes().utf8_lossy())
    expect replies.join("").lines() == whole.map(it => it.1[..])

    wait(10m, jumps: 10)
    if whole.is_empty() {
      stranger = write_bytes(user, "", 1s)
      expect stranger.bytes() == "" and stranger.is_closed()
      return
    }

    // Nothing of a request that was dropped is saved, so it can be sent again as new.
    if not begun.is_empty() {
      expect_last_reply(write_bytes(user, "", 1s), "ERR too-slow")
      connect(user)
      if whole.size == 2 and not is_shop { expect subscribe(user) == "OK latest 0" }
    }

    expect send(user, next.trim_end()) == next_reply
  })
}

test "notices don't excuse a subscriber's half of a line, and she loses none" {
  with_sheet(() => {
    expect subscribe("ann") == "OK latest 0"
    expect write_bytes("ann", "PI", 30s).bytes() == ""
    expect send("shop", "REACHED s 1 6") == "OK"
    expect_notices("ann", ["1 finished frame"])
    expect_last_reply(write_bytes("ann", "", 31s), "ERR too-slow")

    expect send("shop", "REACHED s 2 7") == "OK"
    expect subscribe("ann", after: 1) == "OK latest 2\nNOTICE 2 finished tag"
  })
}

// ## Sharing the connections

type Sharer = ann | bob | shop
type BurstSize = Int where 1 <= it <= 40

// What a user does with a number of connections.
type Usage = sign_in | sign_in_and_subscribe | hang_up | break_protocol
type Bursts = List<(Sharer, Usage, BurstSize)> where it.size <= 6

const max_per_customer = 32

// Tries one more connection, which has to get in exactly if its user has room for it.
fn add_connection(user: Sharer, name: Text, edit open: List<Text>) -> Bool {
  reply = write_bytes(name, "HELLO {token_of(user.name)}\n", 1s)
  if user is not :shop and open.size == max_per_customer {
    expect_last_reply(reply, "ERR too-many-connections")
    close(name)
    return false
  }

  expect reply.bytes() == if user is :shop { "OK shop\n" } else { "OK customer {user.name}\n" }
  open.push(name)
  true
}

test "a customer can hold 32 connections and no more, whatever anyone has done" (bursts: Bursts) {
  one_too_many = Sharer.all.map(user => (user, Usage.sign_in, BurstSize(max_per_customer + 1)))
  with_broker(() => {
    var open = List.filled(Sharer.all.size, List<Text>()), count = 0
    for (user, usage, size) in bursts + one_too_many {
      edit own = open[Int(user)]
      for _ in 0..size {
        count += 1
        name = "{user.name}-{count}"
        match usage {
          :sign_in => _ = add_connection(user, name, edit own)
          :sign_in_and_subscribe => if add_connection(user, name, edit own) and user is not :shop {
            expect send(name, "SUBSCRIBE 0") == "OK latest 0"
          }
          :hang_up => if own.pop() is some(last) { close(last) }
          :break_protocol => if own.pop() is some(last) {
            expect send(last, "NONSENSE") == "ERR bad-command"
          }
        }
      }
    }
  })
}

test "of a customer's connections that sign in at once, 32 get in, and all of those hear" {
  with_sheet(() => {
    names = List.filled_by(max_per_customer + 3, i => "bob-{i}")
    replies = simulate(only: [], () => {
      tasks.map(names, name => (name, send(name, "HELLO {token_of("bob")}\nSUBSCRIBE 0")))
    })

    admitted = replies.filter(it => it.1 != "ERR too-many-connections").map(it => it.0)
    expect admitted.size == max_per_customer
    expect send("shop", "REACHED s 1 3") == "OK"
    for name in admitted { expect receive(name) == "NOTICE 1 finished washer" }
  })
}

// ## Privacy

type StepCount = Int where 1 <= it <= 6
type NoticeNumber = Int where 0 <= it <= 8

type Event =
  | cut(StepCount)
  | skip(StepCount)
  | restart(StepCount)
  | next_sheet
  | reduce(includes_ann: Bool)
  | resubscribe(NoticeNumber)
  | pry
  | power_failure

type Events = List<Event> where it.size <= 10

// Sends the shop's lines, which all have to be accepted.
fn tell_broker(lines: Str) {
  if lines.is_empty() { return }
  replies = send("shop", lines.trim_end()).lines()
  expect not replies.is_empty() and replies.all(reply => reply.starts_with("OK"))
}

// No quantity is above 2, so these are refused only for an item with both of its copies finished.
fn reduce_to_one(lines: Str) {
  for line in lines.lines() {
    reply = send("shop", line)
    expect reply is "OK" | "ERR finished-is 2"
  }
}

// Ann subscribes on a new connection, and starts from the beginning if that's refused.
fn resubscribe(after: Int) -> Text {
  close("ann")
  reply = send("ann", "HELLO {token_of("ann")}\nSUBSCRIBE {after}")
  if reply.contains("ERR") { "{reply}\n{send("ann", "SUBSCRIBE 0")}" } else { reply }
}

// Returns all that Ann is sent as a result.
fn play(event: Event, edit shop: neighbors.Shop) -> Text {
  match event {
    :cut(count) => tell_broker(shop.advance(count, is_skip: false))
    :skip(count) => tell_broker(shop.advance(count, is_skip: true))
    :restart(count) => tell_broker(shop.restart(count))
    :next_sheet => tell_broker(shop.close() + shop.publish())
    :reduce(includes_ann) => reduce_to_one(shop.reduce(includes_ann))
    :resubscribe(after) => return resubscribe(after)
    :pry => return "{send("ann", "STATUS s1")}\n{resubscribe(0)}"
    :power_failure => {
      restart_after_power_loss()
      return resubscribe(0)
    }
  }

  send("ann", "PING")
}

fn all_that_ann_hears(
  events: [Event],
  take shop: neighbors.Shop,
  has_orders: Bool = false,
) -> List<Text> {
  var heard = List<Text>()
  with_broker(() => {
    connect("shop")
    if shop.has_neighbors { expect subscribe("bob") == "OK latest 0" }
    heard.push(subscribe("ann"))
    if has_orders { tell_broker(shop.place_orders()) }
    tell_broker(shop.publish())
    for event in events { heard.push(play(event, edit shop)) }

    heard.push(receive("ann"))
  })

  heard
}

test "a customer is sent the same, whoever else's parts share her sheets" (
  events: Events,
  seed: Int,
) {
  // However few the events, both runs end with notices, a refusal and the whole inbox.
  all = events + [Event.next_sheet, :resubscribe(8), :pry]
  expect all_that_ann_hears(all, neighbors.Shop.crowded(seed))
    == all_that_ann_hears(all, neighbors.Shop.alone())
}

test "a customer is sent the same, whatever others have ordered under the same names" (
  events: Events,
  seed: Int,
) {
  // However few the events, both runs end with her order complete.
  all = events + [Event.next_sheet, :cut(6), :next_sheet, :cut(6), :pry]
  heard = all_that_ann_hears(all, neighbors.Shop.alone(), has_orders: true)
  expect heard.join("\n").contains("complete po-7")
  expect all_that_ann_hears(all, neighbors.Shop.crowded(seed), has_orders: true) == heard
}

test "among other customers' parts, her numbers, order and refusals are her own" (seed: Int) {
  events = [Event.skip(1), :cut(4), :restart(2), :resubscribe(5), :next_sheet]
  expect all_that_ann_hears(events, neighbors.Shop.crowded(seed)).join("\n").trim_end() == """
    OK latest 0
    NOTICE 1 delayed frame
    OK
    NOTICE 2 finished clip
    NOTICE 3 spoiled frame
    OK
    NOTICE 4 delayed tag
    OK
    OK customer ann
    ERR latest-notice-is 4
    OK latest 4
    NOTICE 1 delayed frame
    NOTICE 2 finished clip
    NOTICE 3 spoiled frame
    NOTICE 4 delayed tag
    NOTICE 5 spoiled tag
    OK
    """
}

// ## Races and failures

test "when two of the shop's connections send the same thing at once, it counts once" {
  with_broker(() => {
    shops = ["shop-1", "shop-2"]
    for name in shops { connect(name) }

    simulate(only: [], () => {
      expect tasks.map(shops, name => send(name, upload("s"))).sorted()
        == ["ERR sheet-exists", published]
      expect tasks.map(shops, name => send(name, "REACHED s 1 7")).sorted()
        == ["ERR next-report-is 2", "OK"]
    })

    expect subscribe("bob") == "OK latest 1\nNOTICE 1 finished washer"
  })
}

test "a customer who subscribes while two lasers report gets each notice once" {
  with_sheet(() => {
    for name in ["shop-2", "bob"] { connect(name) }
    expect send("shop-2", upload("t").replace("washer", "shim")) == published

    (_, _, reply) = simulate(
      only: [],
      () => tasks.all(
        () => send("shop", "REACHED s 1 7"),
        () => send("shop-2", "REACHED t 1 7"),
        () => send("bob", "SUBSCRIBE 0"),
      ),
    )

    heard = "{reply}\n{receive("bob")}".trim_end().lines()[1..].join(", ")
    expect heard is "NOTICE 1 finished washer, NOTICE 2 finished shim"
      | "NOTICE 1 finished shim, NOTICE 2 finished washer"
  })
}

test "when two lasers finish an item's last copy at once, the order is complete once" {
  with_orders(["ann po-7 lid 2"], () => {
    shops = ["shop-1", "shop-2"]
    for name in shops {
      connect(name)
      expect send(name, row_of(name, ["ann lid po-7", "ann lid po-7"])) == "OK steps 4 parts 2"
    }

    expect send("shop", "REACHED shop-1 1 3\nREACHED shop-2 1 1") == "OK\nOK"
    replies = simulate(only: [], () => tasks.map(shops, name => send(name, "REACHED {name} 2 5")))
    expect replies == ["OK", "OK"]
    expect subscribe("ann") == two_lids
  })
}

const two_lids = """
  OK latest 3
  NOTICE 1 finished lid po-7 1 of 2
  NOTICE 2 finished lid po-7 2 of 2
  NOTICE 3 complete po-7
  """

test "when two reductions race with an item's last copy, each is heard once, and so is complete" {
  with_three_lids("lid 9", () => {
    requests = [
      ("shop-1", "REDUCE ann po-7 lid 4"),
      ("shop-2", "REDUCE ann po-7 lid 4"),
      ("shop-3", "REACHED m 2 9"),
    ]
    for (name, _) in requests { connect(name) }
    replies = simulate(only: [], () => tasks.map(requests, ((name, line)) => send(name, line)))
    expect replies == ["OK", "OK", "OK"]

    heard = receive("ann").lines()
    expect heard[2..] == ["NOTICE 6 complete po-7"]
    race = heard[..2].join(", ")
    expect race is "NOTICE 4 reduced lid po-7 3 of 4, NOTICE 5 finished lid po-7 4 of 4"
      | "NOTICE 4 finished lid po-7 4 of 9, NOTICE 5 reduced lid po-7 4 of 4"
  })
}

test "when a reduction to the count races with one more copy, the count never goes down" {
  with_three_lids("lid 9", () => {
    requests = [("shop-1", "REDUCE ann po-7 lid 3"), ("shop-2", "REACHED m 2 9")]
    for (name, _) in requests { connect(name) }
    replies = simulate(only: [], () => tasks.map(requests, ((name, line)) => send(name, line)))
    if replies == ["OK", "OK"] {
      expect_notices("ann", ["4 reduced lid po-7 3 of 3", "5 complete po-7"])
    } else {
      expect replies == ["ERR finished-is 4", "OK"]
      expect_notices("ann", ["4 finished lid po-7 4 of 9"])
    }
  })
}

test "nobody hears of a report that couldn't be saved" {
  with_sheet(() => {
    expect subscribe("bob") == "OK latest 0"
    set_disk_fault(:full)
    expect send("shop", "REACHED s 1 3") == "ERR down"
    expect send("bob", "PING") == "OK"

    set_disk_fault(:ok)
    connect("shop")
    expect send("shop", "REACHED s 1 3") == "OK"
    expect receive("bob") == "NOTICE 1 finished washer"
  })
}

// The shop takes the refusal of a repeat to mean that the first one was saved.
test "a repeat isn't refused until the first one is on disk" {
  with_sheet(() => {
    (request, refusal) = each(
      (upload("t"), "ERR sheet-exists"),
      ("REACHED s 1 3", "ERR next-report-is 2"),
      ("CLOSE s 1", "ERR sheet-closed"),
      ("WITHDRAW s", "ERR sheet-closed"),
      ("ORDER ann po-7 lid 1", "ERR order-exists"),
    )
    connect("shop-2")
    set_disk_fault(:slow(2s))
    expect write_bytes("shop", "{request}\n", 200ms).bytes() == ""
    expect send("shop-2", request) == refusal

    power_loss()
    set_disk_fault(:ok)
    restart()
    expect send("shop", request) == refusal
  })
}

// The second changes nothing, but its reply tells the shop what the quantity is.
test "a second reduction isn't answered until the first one is on disk" {
  with_orders(["ann po-7 lid 9"], () => {
    (quantity, reply) = each((4, "OK"), (5, "ERR quantity-is 4"))
    connect("shop-2")
    set_disk_fault(:slow(2s))
    expect write_bytes("shop", "REDUCE ann po-7 lid 4\n", 200ms).bytes() == ""
    expect send("shop-2", "REDUCE ann po-7 lid {quantity}") == reply

    power_loss()
    set_disk_fault(:ok)
    start([])
    expect subscribe("ann") == "OK latest 1\nNOTICE 1 reduced lid po-7 0 of 4"
  })
}

test "a faulty correction closes the connection even while the first sheet is being saved" {
  with_broker(() => {
    for name in ["shop", "shop-2"] { connect(name) }
    set_disk_fault(:slow(2s))
    expect write_bytes("shop-2", "{upload("s")}\n", 200ms).bytes() == ""
    expect_cut_off("SHEET s\nEND\nREACHED s 1 7", "ERR empty-sheet")
  })
}

test "a faulty sheet gets its usual error while the disk is full" {
  with_sheet(() => {
    set_disk_fault(:full)
    expect send("shop", "REACHED s 1 3") == "ERR down"
    connect("shop")
    expect send("shop", "SHEET new\nEND") == "ERR empty-sheet"
    expect_cut_off("SHEET s\nEND", "ERR empty-sheet")
  })
}

test "whatever fails, what was confirmed or heard is kept, and a retry counts nothing twice" {
  with_sheet(() => {
    expect subscribe("bob") == "OK latest 0"
    (reply, heard) = simulate(() => (send("shop", "REACHED s 1 7"), receive("bob")))

    connect("shop")
    retry = send("shop", "REACHED s 1 7")
    was_announced = reply == "OK" or heard.contains("NOTICE")
    expect retry == "ERR next-report-is 2" or (retry == "OK" and not was_announced)

    power_loss()
    start([])
    expect subscribe("bob") == "OK latest 1\nNOTICE 1 finished washer"
    expect subscribe("ann") == "OK latest 2\nNOTICE 1 finished frame\nNOTICE 2 finished tag"
  })
}

test "whatever fails, a shop that sends it all again has each copy counted once" {
  with_broker(() => {
    sheet = row_of("m", List.filled(2, "ann lid po-7"[..]))
    first_half = "ORDER ann po-7 lid 2\n{sheet}\nREACHED m 1 3"
    connect("shop")
    _ = simulate(() => send("shop", first_half))
    connect("shop")
    _ = send("shop", first_half)
    expect_shortages([])

    _ = simulate(() => send("shop", "REACHED m 2 5"))
    connect("shop")
    _ = send("shop", "{first_half}\nREACHED m 2 5")
    expect send("shop", "RESTART m 3 1\nREACHED m 4 5\nCLOSE m 5") == "OK\nOK\nOK"

    restart_after_power_loss()
    expect_shortages([])
    expect subscribe("ann") == two_lids
  })
}

test "whatever fails, a reduction that got OK is kept, and is heard once however often it's sent" {
  with_three_lids("lid 9", () => {
    (shops, request) = (["shop-1", "shop-2"], "REDUCE ann po-7 lid 3")
    for name in shops { connect(name) }
    replies = simulate(() => tasks.map(shops, name => send(name, request)))

    power_loss()
    start([])
    notices = "OK latest 5\nNOTICE 4 reduced lid po-7 3 of 3\nNOTICE 5 complete po-7"
    if replies.has("OK") { expect subscribe("ann", after: 3) == notices }

    connect("shop")
    expect send("shop", "{request}\nREDUCE ann po-7 lid 4") == "OK\nERR quantity-is 3"
    expect subscribe("ann", after: 3) == notices
  })
}

test "whatever fails, of two rival requests only the one that's kept is called saved" {
  with_sheet(() => {
    (first, second, repeat, differs) = each(
      (upload("t"), upload("t").replace("washer", "shim"), "ERR sheet-exists", "ERR sheet-differs"),
      ("REACHED s 1 3", "SKIP s 1 1 2", "ERR next-report-is 2", "ERR report-differs"),
      ("ORDER ann po-7 lid 1", "ORDER ann po-7 pin 1", "ERR order-exists", "ERR order-differs"),
    )
    requests = [("shop-1", first), ("shop-2", first), ("shop-3", second)]
    for (name, _) in requests { connect(name) }
    replies = simulate(() => tasks.map(requests, ((name, lines)) => (lines, send(name, lines))))

    power_loss()
    start([])
    for (lines, reply) in replies {
      if reply.starts_with("OK") or reply == repeat {
        connect("shop")
        expect send("shop", lines) == repeat
        expect_cut_off(if lines == first { second } else { first }, differs)
      }
    }
  })
}

test "whatever fails, of a withdrawal and a report that race, at most one is ever accepted" {
  with_orders(["ann po-7 lid 2"], () => {
    expect send("shop", row_of("m", List.filled(2, "ann lid po-7"[..]))) == "OK steps 4 parts 2"
    requests = [("shop-1", "WITHDRAW m"), ("shop-2", "REACHED m 1 5")]
    for (name, _) in requests { connect(name) }
    replies = simulate(() => tasks.map(requests, ((name, line)) => send(name, line)))

    restart_after_power_loss()
    retries = send("shop", "WITHDRAW m\nREACHED m 1 5")
    if retries == "ERR sheet-started\nERR next-report-is 2" {
      expect replies[0] != "OK" and replies[1] != "ERR sheet-closed"
      expect subscribe("ann") == two_lids
      expect_shortages([])
    } else {
      was_withdrawn = replies[0] == "OK" or replies[1] == "ERR sheet-closed"
      expect retries == "ERR sheet-closed\nERR sheet-closed"
        or (retries == "OK\nERR sheet-closed" and not was_withdrawn)
      expect replies[0] != "ERR sheet-started" and replies[1] != "OK"
      expect subscribe("ann") == "OK latest 0"
      expect_shortages(["ann po-7 lid 2"])
    }
  })
}

test "a shutdown doesn't wait for idle clients" {
  with_sheet(() => {
    expect subscribe("bob") == "OK latest 0"
    since = checkpoint()
    send_sigterm()
    expect since.exit_codes() == [0]
    expect checkpoint().at - since.at < 1000
  })
}
