// Every customer's notices, in the order that they arose. Each customer's are numbered 1, 2, 3 and
// so on, since gaps in a shared count would show how much was happening to other people's parts.
import server/store
import ./progress { Status }
import ./terms { Name, Quantity }

// All that a customer is told. The sheet's name is left out, as a shop may name a sheet after the
// customers on it. So are steps, which would show how much of the program is for other parts.
pub type Message =
  | part(name: Name, status: Status)
  | counted(name: Name, status: Status, order: Name, done: Size, quantity: Quantity)  // a copy
  | complete(order: Name)
  | reduced(name: Name, order: Name, done: Size, quantity: Quantity)

// The words that follow a notice's number.
pub fn Message.words(self) -> Text {
  claim match self {
    :part(name, status) => result == "{status.name} {name}"
    :counted(name, status, order, done, quantity) =>
      result == "{status.name} {name} {order} {done} of {quantity}"
    :complete(order) => result == "complete {order}"
    :reduced(name, order, done, quantity) => result == "reduced {name} {order} {done} of {quantity}"
  }

  match self {
    :part(name, status) => "{status.name} {name}"
    :counted(name, status, order, done, quantity) =>
      "{status.name} {name} {order} {done} of {quantity}"
    :complete(order) => "complete {order}"
    :reduced(name, order, done, quantity) => "reduced {name} {order} {done} of {quantity}"
  }
}

pub data Notice { owner: Name, message: Message }

// A row has to be a record to have a version.
data Entry { message: Message }

pub Entry is store.Row {
  version = 2
  fn upgrade(take old: EntryV1) -> Entry { Entry { message: :part(old.part, old.status) } }
}

// Before there were orders, every notice was about a part.
data EntryV1 { part: Name, status: Status }

pub EntryV1 is store.Row

pub type Inboxes {
  counts: store.Table<Name, Size> = store.Table(),
  entries: store.Table<(Name, Int), Entry, store.OnDisk> = store.Table(),
}

pub Inboxes is store.Tables

pub fn Inboxes.new() -> Inboxes { Inboxes {} }

// This is also the number of the customer's latest notice.
pub fn Inboxes.count(self, customer: Name) -> Size { @counts.get(customer) else 0 }

// What's stored under each of a customer's numbers, from the first to the latest.
pub spec fn Inboxes.inbox(self, customer: Name) -> [Message?] {
  range_list(0, @count(customer)).map(index => @entries.row((customer, index + 1))?.message)
}

// Each customer has a notice under every number up to their latest, and under no other.
pub spec fn Inboxes.has_no_gaps(self) -> Bool {
  every key: (Name, Int) {
    (@entries.row(key) is not none) == (1 <= key.1 <= @count(key.0))
  }
}

// Each inbox is what it was, followed by its owner's share of these notices, once each and in
// order.
pub spec fn Inboxes.has_gained(self, before: Inboxes, notices: [Notice]) -> Bool {
  every customer: Name {
    @inbox(customer) == before.inbox(customer) + share_of(customer, notices)
  }
}

pub spec fn share_of(customer: Name, notices: [Notice]) -> [Message?] {
  notices.filter(notice => notice.owner == customer).map(notice => some(notice.message))
}

// How many times these say that the order is complete.
pub spec fn completions(order: Name, messages: [Message?]) -> Int {
  messages.count(message => message is some(:complete(name)) and name == order)
}

pub fn Inboxes.deliver_all(edit self, notices: [Notice]) {
  claim @has_gained(old self, notices)
  claim if (old self).has_no_gaps() { @has_no_gaps() }

  for at, notice in notices {
    invariant @has_gained(old self, notices[..at])
    invariant if (old self).has_no_gaps() { @has_no_gaps() }

    @deliver(notice)
  }
}

fn Inboxes.deliver(edit self, notice: Notice) {
  // The notice goes at the end of its owner's inbox.
  spec number = old @count(notice.owner) + 1
  claim @count(notice.owner) == number
  claim @entries.row((notice.owner, number))?.message == notice.message

  // Nobody else's inbox shows any trace of it, and the owner's other notices stay as they were.
  claim every other: Name {
    if other != notice.owner { @count(other) == (old self).count(other) }
  }

  claim every key: (Name, Int) {
    if key.0 != notice.owner or key.1 != number { @entries.row(key) == (old @entries).row(key) }
  }

  claim @has_gained(old self, [notice])

  next = @count(notice.owner) + 1
  @entries.insert((notice.owner, next), Entry { message: notice.message })
  @counts.put(notice.owner, next)
}

// Returns the notices that follow the one numbered `after`, or the first `limit` of them.
pub fn Inboxes.read(self, customer: Name, after: Size, limit: Size) -> List<Message> {
  require after <= @count(customer)
  claim result.size == min(@count(customer) - after, limit)
  claim every i, message in result { @entries.row((customer, after + 1 + i))?.message == message }

  List.filled_by(min(@count(customer) - after, limit), i => {
    @entries.get((customer, after + 1 + i))?.message else panic("an inbox has no gaps")
  })
}

pub fn Inboxes.keeps_all_of(self, before: Inboxes) -> Bool {
  @entries.all_old_rows(before.entries, _ => false)
}
