// Everything that a customer's connection learns from the store. privacy.stet proves that none of
// it depends on another customer's inbox, so add any new function there too.
import ./inboxes { Inboxes }
import ./refusal { Refusal }
import ./terms { Name }

const batch_size = 100

pub data Answer { line: Text, is_accepted: Bool }

pub fn answer_subscription(inboxes: Inboxes, customer: Name, after: Size) -> Answer {
  claim result.is_accepted == (after <= inboxes.inbox(customer).size)

  latest = inboxes.count(customer)
  if after <= latest {
    return Answer { line: "OK latest {latest}\n", is_accepted: true }
  }

  Answer { line: "{Refusal.latest_notice_is(latest).reply()}\n", is_accepted: false }
}

pub fn has_news(inboxes: Inboxes, customer: Name, after: Size) -> Bool {
  claim result == (inboxes.inbox(customer).size > after)

  inboxes.count(customer) > after
}

// Returns a batch of the notices that follow the one numbered `after`, a line for each.
pub fn next_lines(inboxes: Inboxes, customer: Name, after: Size) -> List<Text> {
  require after <= inboxes.count(customer)

  spec unsent = inboxes.inbox(customer)[after..]
  claim result.size == min(unsent.size, batch_size)
  claim result.is_empty() == (unsent.size == 0)
  claim every i, line in result {
    unsent[i] is some(message) and line == "NOTICE {after + 1 + i} {message.words()}\n"
  }

  messages = inboxes.read(customer, after, batch_size)
  List.filled_by(messages.size, i => "NOTICE {after + 1 + i} {messages[i].words()}\n")
}
