// Runs the same job for Ann alone and among other customers' parts, and compares all that she's
// sent.
import server/scenarios { close }
import ../neighbors
import ./harness {
  connect, receive, restart, restart_after_power_loss, send, subscribe, token_of, with_broker,
}

with scenarios

type StepCount = Int where 1 <= it <= 6
type NoticeNumber = Int where 0 <= it <= 8

type Event =
  | cut(StepCount)
  | skip(StepCount)
  | restart(StepCount)
  | next_sheet
  | reduce(includes_ann: Bool)
  | resubscribe(NoticeNumber)
  | pry
  | power_failure

type Events = List<Event> where it.size <= 10

// Sends the shop's lines, which all have to be accepted.
fn tell_broker(lines: Str) {
  if lines.is_empty() { return }
  replies = send("shop", lines.trim_end()).lines()
  expect not replies.is_empty() and replies.all(reply => reply.starts_with("OK"))
}

// No quantity is above 2, so these are refused only for an item with both of its copies finished.
fn reduce_to_one(lines: Str) {
  for line in lines.lines() {
    reply = send("shop", line)
    expect reply is "OK" | "ERR finished-is 2"
  }
}

// Ann subscribes on a new connection, and starts from the beginning if that's refused.
fn resubscribe(after: Int) -> Text {
  close("ann")
  reply = send("ann", "HELLO {token_of("ann")}\nSUBSCRIBE {after}")
  if reply.contains("ERR") { "{reply}\n{send("ann", "SUBSCRIBE 0")}" } else { reply }
}

// Returns all that Ann is sent as a result.
fn play(event: Event, edit shop: neighbors.Shop) -> Text {
  match event {
    :cut(count) => tell_broker(shop.advance(count, is_skip: false))
    :skip(count) => tell_broker(shop.advance(count, is_skip: true))
    :restart(count) => tell_broker(shop.restart(count))
    :next_sheet => tell_broker(shop.close() + shop.publish())
    :reduce(includes_ann) => reduce_to_one(shop.reduce(includes_ann))
    :resubscribe(after) => return resubscribe(after)
    :pry => return "{send("ann", "STATUS s1")}\n{resubscribe(0)}"
    :power_failure => {
      restart_after_power_loss()
      return resubscribe(0)
    }
  }

  send("ann", "PING")
}

fn all_that_ann_hears(
  events: [Event],
  take shop: neighbors.Shop,
  has_orders: Bool = false,
) -> List<Text> {
  var heard = List<Text>()
  with_broker(() => {
    connect("shop")
    if shop.has_neighbors { expect subscribe("bob") == "OK latest 0" }
    heard.push(subscribe("ann"))
    if has_orders { tell_broker(shop.place_orders()) }
    tell_broker(shop.publish())
    for event in events { heard.push(play(event, edit shop)) }

    heard.push(receive("ann"))
  })

  heard
}

test "a customer is sent the same, whoever else's parts share her sheets" (
  events: Events,
  seed: Int,
) {
  // However few the events, both runs end with notices, a refusal and the whole inbox.
  all = events + [Event.next_sheet, :resubscribe(8), :pry]
  expect all_that_ann_hears(all, neighbors.Shop.crowded(seed))
    == all_that_ann_hears(all, neighbors.Shop.alone())
}

test "a customer is sent the same, whatever others have ordered under the same names" (
  events: Events,
  seed: Int,
) {
  // However few the events, both runs end with her order complete.
  all = events + [Event.next_sheet, :cut(6), :next_sheet, :cut(6), :pry]
  heard = all_that_ann_hears(all, neighbors.Shop.alone(), has_orders: true)
  expect heard.join("\n").contains("complete po-7")
  expect all_that_ann_hears(all, neighbors.Shop.crowded(seed), has_orders: true) == heard
}

test "among other customers' parts, her numbers, order and refusals are her own" (seed: Int) {
  events = [Event.skip(1), :cut(4), :restart(2), :resubscribe(5), :next_sheet]
  expect all_that_ann_hears(events, neighbors.Shop.crowded(seed)).join("\n").trim_end() == """
    OK latest 0
    NOTICE 1 delayed frame
    OK
    NOTICE 2 finished clip
    NOTICE 3 spoiled frame
    OK
    NOTICE 4 delayed tag
    OK
    OK customer ann
    ERR latest-notice-is 4
    OK latest 4
    NOTICE 1 delayed frame
    NOTICE 2 finished clip
    NOTICE 3 spoiled frame
    NOTICE 4 delayed tag
    NOTICE 5 spoiled tag
    OK
    """
}
