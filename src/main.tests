// Starting and stopping the broker. The other tests that run it are in scenes/, by subject.
import server/scenarios { checkpoint, send_sigterm, start }
import ./scenes/harness { subscribe, token_of, with_broker, with_sheet }

with scenarios

test "the broker won't start if a customer has the shop's token, or an impossible name" {
  with_broker(() => {
    send_sigterm()
    since = checkpoint()
    start(["CUSTOMER_TOKENS={each("ann:{token_of("shop")}", "a/b:{token_of("ann")}")}"])
    expect since.exit_codes() == [2]
  })
}

test "a shutdown doesn't wait for idle clients" {
  with_sheet(() => {
    expect subscribe("bob") == "OK latest 0"
    since = checkpoint()
    send_sigterm()
    expect since.exit_codes() == [0]
    expect checkpoint().at - since.at < 1000
  })
}
