// How long a client may be silent, and how many connections it may hold.
import tasks
import server/scenarios { close, wait, write_bytes }
import ../samples { published, square, upload }
import ./harness {
  connect, expect_last_reply, expect_notices, expect_open, expect_shortages, receive, send,
  subscribe, token_of, with_broker, with_sheet,
}

with scenarios

// ## Silence and slow requests

test "only a client that has signed in may stay silent" {
  with_broker(() => {
    connect("shop")
    expect write_bytes("stranger", "", 2m).is_closed()
    wait(10m, jumps: 10)
    expect send("shop", upload("s")) == published
  })
}

test "a request that stops for a minute is told that it's too slow, and isn't saved" {
  with_broker(() => {
    connect("shop")
    part = each("SHEET s\nCONTOUR 1 {square(0, 0, 10)}\n", "ORDER ann po-7 lid 1")
    expect write_bytes("shop", part, 59s).bytes() == ""
    expect_last_reply(write_bytes("shop", "", 2s), "ERR too-slow")

    connect("shop")
    expect_open([])
    expect_shortages([])
  })
}

test "a sheet that's still arriving after five minutes is told that it's too slow, and isn't saved" {
  with_broker(() => {
    connect("shop")
    for line in upload("s").lines()[..6] {
      expect write_bytes("shop", "{line}\n", 49s).bytes() == ""
    }

    expect_last_reply(write_bytes("shop", "", 7s), "ERR too-slow")
    connect("shop")
    expect send("shop", upload("s")) == published
  })
}

type Offset = Int where 0 <= it <= 100

// Each of a user's requests, with its reply.
fn requests_of(user: Str) -> List<(Text, Text)> {
  greeting = "HELLO {token_of(user)}\n"
  if user == "ann" {
    return [(greeting, "OK customer ann"), ("SUBSCRIBE 0\n", "OK latest 0"), ("PING\n", "OK")]
  }

  [
    (greeting, "OK shop"),
    ("ORDER bob po lid 1\r\n", "OK"),
    ("SHEET t\nCONTOUR 1 0,0 2,0 0,2\nPART 1 bob lid po\nEND\n", "OK steps 1 parts 1"),
    ("WITHDRAW t\n", "OK"),
  ]
}

test "wherever a client falls silent, it either stays connected or is told why not" (
  is_shop: Bool,
  index: Offset,
  offset: Offset,
  is_one_write: Bool,
) {
  user = if is_shop { "shop" } else { "ann" }
  requests = requests_of(user)
  whole = requests[..index % requests.size]
  (next, next_reply) = requests[whole.size]
  begun = next[..offset % next.size]
  with_broker(() => {
    pieces = whole.map(it => it.0) + [begun]
    writes: List<Text> = if is_one_write { [pieces.join("")] } else { pieces }
    replies = writes.map(text => write_bytes(user, text, 1s).bytes().utf8_lossy())
    expect replies.join("").lines() == whole.map(it => it.1[..])

    wait(10m, jumps: 10)
    if whole.is_empty() {
      stranger = write_bytes(user, "", 1s)
      expect stranger.bytes() == "" and stranger.is_closed()
      return
    }

    // Nothing of a request that was dropped is saved, so it can be sent again as new.
    if not begun.is_empty() {
      expect_last_reply(write_bytes(user, "", 1s), "ERR too-slow")
      connect(user)
      if whole.size == 2 and not is_shop { expect subscribe(user) == "OK latest 0" }
    }

    expect send(user, next.trim_end()) == next_reply
  })
}

test "notices don't excuse a subscriber's half of a line, and she loses none" {
  with_sheet(() => {
    expect subscribe("ann") == "OK latest 0"
    expect write_bytes("ann", "PI", 30s).bytes() == ""
    expect send("shop", "REACHED s 1 6") == "OK"
    expect_notices("ann", ["1 finished frame"])
    expect_last_reply(write_bytes("ann", "", 31s), "ERR too-slow")

    expect send("shop", "REACHED s 2 7") == "OK"
    expect subscribe("ann", after: 1) == "OK latest 2\nNOTICE 2 finished tag"
  })
}

// ## Sharing the connections

type Sharer = ann | bob | shop
type BurstSize = Int where 1 <= it <= 40

// What a user does with a number of connections.
type Usage = sign_in | sign_in_and_subscribe | hang_up | break_protocol
type Bursts = List<(Sharer, Usage, BurstSize)> where it.size <= 6

const max_per_customer = 32

// Tries one more connection, which has to get in exactly if its user has room for it.
fn add_connection(user: Sharer, name: Text, edit open: List<Text>) -> Bool {
  reply = write_bytes(name, "HELLO {token_of(user.name)}\n", 1s)
  if user is not :shop and open.size == max_per_customer {
    expect_last_reply(reply, "ERR too-many-connections")
    close(name)
    return false
  }

  expect reply.bytes() == if user is :shop { "OK shop\n" } else { "OK customer {user.name}\n" }
  open.push(name)
  true
}

test "a customer can hold 32 connections and no more, whatever anyone has done" (bursts: Bursts) {
  one_too_many = Sharer.all.map(user => (user, Usage.sign_in, BurstSize(max_per_customer + 1)))
  with_broker(() => {
    var open = List.filled(Sharer.all.size, List<Text>()), count = 0
    for (user, usage, size) in bursts + one_too_many {
      edit own = open[Int(user)]
      for _ in 0..size {
        count += 1
        name = "{user.name}-{count}"
        match usage {
          :sign_in => _ = add_connection(user, name, edit own)
          :sign_in_and_subscribe => if add_connection(user, name, edit own) and user is not :shop {
            expect send(name, "SUBSCRIBE 0") == "OK latest 0"
          }
          :hang_up => if own.pop() is some(last) { close(last) }
          :break_protocol => if own.pop() is some(last) {
            expect send(last, "NONSENSE") == "ERR bad-command"
          }
        }
      }
    }
  })
}

test "of a customer's connections that sign in at once, 32 get in, and all of those hear" {
  with_sheet(() => {
    names = List.filled_by(max_per_customer + 3, i => "bob-{i}")
    replies = simulate(only: [], () => {
      tasks.map(names, name => (name, send(name, "HELLO {token_of("bob")}\nSUBSCRIBE 0")))
    })

    admitted = replies.filter(it => it.1 != "ERR too-many-connections").map(it => it.0)
    expect admitted.size == max_per_customer
    expect send("shop", "REACHED s 1 3") == "OK"
    for name in admitted { expect receive(name) == "NOTICE 1 finished washer" }
  })
}
