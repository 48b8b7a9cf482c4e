// Who gets in, and what they may then do.
import net
import server/scenarios { checkpoint, close, write_bytes }
import ../samples { published, upload }
import ./harness {
  connect, expect_last_reply, send, subscribe, token_of, with_broker, with_settings, with_sheet,
}

with scenarios

// ## Who may do what

test "a stranger can't publish a sheet" {
  with_broker(() => {
    (greeting, error) = each(("", "ERR bad-command"), ("HELLO guess\n", "ERR bad-token"))
    expect_last_reply(write_bytes("stranger", "{greeting}{upload("s")}\n", 1s), error)

    connect("shop")
    expect send("shop", upload("s")) == published
  })
}

test "a customer can't use the shop's commands, or ask for another's notices" {
  with_sheet(() => {
    for command in [
      "REACHED s 1 7",
      "CLOSE s 1",
      "STATUS s",
      "WITHDRAW s",
      "STATUS x",
      "SHEET x",
      "SUBSCRIBE bob 0",
      "ORDER ann po-7 lid 1",
      "REDUCE ann po-7 lid 1",
      "SHORTAGES",
      "SHEETS",
    ] {
      connect("ann")
      expect send("ann", command) == "ERR bad-command"
      expect subscribe("ann") == "OK latest 0"
      expect send("ann", command) == "ERR bad-command"
    }
  })
}

// ## Tokens

// The simulated network is private, and wrong tokens are only counted at a public address.
type PublicPeer {}

PublicPeer is Net {
  fn peer_key(self, _c: net.Conn) -> net.PeerKey? {
    net.PeerKey { network: 1, subnet: 1, is_public: true }
  }

  forward listen, listen_as, accept, connect, connect_public, read, write, write_pieces
  forward write_counted, read_some, peek, write_some, wait_for_any, wait_for_close, bytes_written
  forward unacked_bytes, cancel_on_close, shutdown, cancel_holder, close, reset_on_close, is_open
  forward keep_open, attach_to_task
}

fn with_tokens(shop: Str, ann: Str, scenario: fn()) {
  with_settings("SHOP_TOKEN={shop}", "CUSTOMER_TOKENS=ann:{ann}", scenario)
}

// Returns the reply to HELLO on a new connection.
fn try_token(token: Str) -> Text {
  reply = send("caller", "HELLO {token}")
  close("caller")
  reply
}

test "the shop can sign in again and again with a short token" {
  with Net = PublicPeer {} {
    with_tokens(shop: "short", ann: "brief", () => {
      for _ in 0..40 { expect try_token("short") == "OK shop" }
    })
  }
}

test "a token may have spaces in it" {
  with_tokens(shop: "correct horse battery staple", ann: token_of("ann"), () => {
    expect try_token("correct horse battery staple") == "OK shop"
  })
}

table TokenPiece | text: Str {
  letter         | "x"
  space          | " "
  symbols        | "+/=:"
  accent         | "é"
  command        | "HELLO"
}

type TokenPieces = List<TokenPiece> where it.size <= 10

test "any token that the broker starts with signs in, and only as a whole" (
  pieces: TokenPieces,
  is_longest: Bool,
) {
  middle = pieces.map(piece => piece.text).join("")
  body = if is_longest { middle + "x".repeat(16_384 - 2 - middle.size) } else { middle }
  with_tokens(shop: "s{body}s", ann: "a{body}a", () => {
    expect try_token("s{body}s") == "OK shop"
    expect try_token("a{body}a") == "OK customer ann"
    expect try_token("s{body}a") == "ERR bad-token"
  })
}

type Visitor = shop | ann | guesser
type Visits = List<Visitor> where it.size <= 29

test "each wrong token uses one of an address's 30 tries, and a right one uses none" (
  visits: Visits,
  is_shop_long: Bool,
) {
  (shop, ann) = if is_shop_long { (token_of("shop"), "brief") } else { ("short", token_of("ann")) }
  guesses_left = 29 - visits.count(it => it is :guesser)
  with Net = PublicPeer {} {
    with_tokens(shop, ann, () => {
      began = checkpoint().at
      for visitor in visits + List.filled(guesses_left, Visitor.guesser) + [Visitor.shop, :ann] {
        match visitor {
          :shop => expect try_token(shop) == "OK shop"
          :ann => expect try_token(ann) == "OK customer ann"
          :guesser => expect try_token("guess") == "ERR bad-token"
        }
      }

      // It gains a try every 2 seconds. Once it has none left, only a long token gets in.
      var guesses = 29
      while try_token("guess") == "ERR bad-token" {
        guesses += 1
        expect guesses <= 30 + (checkpoint().at - began) / 2000
      }

      expect try_token(if is_shop_long { shop } else { ann }).starts_with("OK")
    })
  }
}
