// Proves that what a customer is told doesn't depend on anyone else's parts. Each function does the
// same thing in two stores, which may differ in all that isn't this customer's. Nothing calls them.
import ./feed
import ./inboxes { Inboxes }
import ./terms { Name }

// Given the same inbox, a customer gets the same refusal or acceptance, and the same lines.
pub fn feed_hides_others(a: Inboxes, b: Inboxes, customer: Name, after: Size) -> Bool
    fails nothing {
  proved require a.inbox(customer) == b.inbox(customer)
  claim result

  answer = feed.answer_subscription(a, customer, after)
  answer == feed.answer_subscription(b, customer, after)
    and feed.has_news(a, customer, after) == feed.has_news(b, customer, after)
    and (not answer.is_accepted
      or feed.next_lines(a, customer, after) == feed.next_lines(b, customer, after))
}
