// Sends drawn requests, and checks the replies against the shop's own record of what got OK.
import server/scenarios
import ../samples { published, row_of, upload }
import ./harness {
  connect, expect_cut_off, expect_open, restart_after_power_loss, send, subscribe, with_broker,
  with_sheet,
}

with scenarios

type Verb = reached | skip | restart | close
type SmallStep = Int where 1 <= it <= 8  // The sample has 6, so some of these don't fit.

// A report that the shop may try on any sheet, under any number.
data Attempt { verb: Verb, step: SmallStep, last: SmallStep }

fn Attempt.line(self, sheet: Str, number: Int) -> Text {
  match @verb {
    :reached => "REACHED {sheet} {number} {@step}"
    :skip => "SKIP {sheet} {number} {@step} {@last}"
    :restart => "RESTART {sheet} {number} {@step}"
    :close => "CLOSE {sheet} {number}"
  }
}

// What got OK on one published sheet.
data Logbook { sheet: Text, reports: List<Text> = [], is_withdrawn: Bool = false }

fn Logbook.is_open(self) -> Bool {
  not @is_withdrawn and not @reports.any(it => it.starts_with("CLOSE"))
}

fn Logbook.next_number(self) -> Int { @reports.size + 1 }

fn Logbook.try_as_next(edit self, attempt: Attempt) {
  line = attempt.line(@sheet, @next_number())
  reply = send("shop", line)
  if not @is_open() { expect reply == "ERR sheet-closed" }
  if reply == "OK" { @reports.push(line) }
}

// ## Repeated reports

type PairIndex = Int where 0 <= it <= 1
type Attempts = List<(PairIndex, Attempt)> where it.size <= 6

fn Logbook.expect_refusal(self, attempt: Attempt, number: Int) {
  line = attempt.line(@sheet, number)
  if not @is_open() {
    expect send("shop", line) == "ERR sheet-closed"
  } else if 1 <= number <= @reports.size and not @reports.has(line) {
    expect_cut_off(line, "ERR report-differs")
  } else {
    expect send("shop", line) == "ERR next-report-is {@next_number()}"
  }
}

test "under a used number, just the line that got OK is refused as a repeat" (
  attempts: Attempts,
  has_crash: Bool,
) {
  // Few random skips fit, so each run begins with one that does.
  all = [(PairIndex(1), Attempt { verb: :skip, step: 1, last: 2 })] + attempts
  with_sheet(() => {
    expect send("shop", upload("s2")) == published
    var books = [Logbook { sheet: "s" }, Logbook { sheet: "s2" }]
    for (index, attempt) in all { books[index].try_as_next(attempt) }

    if has_crash { restart_after_power_loss() }

    for book in books {
      next = book.next_number()
      for (_, attempt) in all {
        for number in 0..next { book.expect_refusal(attempt, number) }
        book.expect_refusal(attempt, next + 1)
      }
    }
  })
}

// ## Withdrawals and the list of open sheets

// Ann has an order under each of these names. A sheet's parts are named after it, so that a notice
// shows which sheet it came from.
const yard_names: List<Text> = ["w9", "w10", "W2"]

type YardIndex = Int where 0 <= it <= 2
type Move = publish | report(Attempt) | withdraw | power_failure
type Moves = List<(YardIndex, Move)> where it.size <= 10

// The shop's own record of the sheets that it has published.
data Yard { books: Map<Text, Logbook> = Map() }

fn Yard.publish(edit self, sheet: Str) {
  reply = send("shop", row_of(sheet, ["ann lid {sheet}", "bob {sheet}", "ann lid {sheet}"]))
  if @books.get(sheet) is some(book) {
    expect reply == if book.is_open() { "ERR sheet-exists" } else { "ERR sheet-closed" }
  } else {
    expect reply == published
    @books[sheet] = Logbook { sheet }
  }
}

fn Yard.withdraw(edit self, sheet: Str) {
  reply = send("shop", "WITHDRAW {sheet}")
  edit book = @books.get(sheet) else {
    expect reply == "ERR no-such-sheet"
    return
  }

  if not book.is_open() {
    expect reply == "ERR sheet-closed"
  } else if not book.reports.is_empty() {
    expect reply == "ERR sheet-started"
  } else {
    expect reply == "OK"
    book.is_withdrawn = true
  }
}

fn Yard.report(edit self, sheet: Str, attempt: Attempt) {
  if edit @books.get(sheet) is some(book) { book.try_as_next(attempt) }
}

fn Yard.play(edit self, sheet: Str, move: Move) {
  match move {
    :publish => @publish(sheet)
    :report(attempt) => @report(sheet, attempt)
    :withdraw => @withdraw(sheet)
    :power_failure => restart_after_power_loss()
  }
}

// Starts the broker with Ann's orders placed, and the first two sheets published.
fn with_yard(scenario: fn(edit Yard)) {
  with_broker(() => {
    connect("shop")
    for name in yard_names { expect send("shop", "ORDER ann {name} lid 2") == "OK" }

    var yard = Yard {}
    for name in yard_names[..2] { yard.publish(name) }
    scenario(edit yard)
  })
}

test "just a sheet with no report can be withdrawn, and then nobody hears of it or counts on it" (
  moves: Moves,
) {
  with_yard(yard => {
    for (index, move) in moves { yard.play(yard_names[index], move) }
    for sheet in yard_names {
      yard.withdraw(sheet)
      yard.report(sheet, Attempt { verb: :close, step: 1, last: 1 })
    }

    (ann, bob, shortages) = (subscribe("ann"), subscribe("bob"), send("shop", "SHORTAGES"))
    for sheet, book in yard.books {
      expect ann.contains(sheet) == not book.is_withdrawn
      expect bob.contains(sheet) == not book.is_withdrawn
      if book.is_withdrawn { expect shortages.contains("SHORT ann {sheet} lid 2") }
    }
  })
}

test "after every request, the list has just the open sheets, each with its status" (moves: Moves) {
  with_yard(yard => {
    for (index, move) in moves {
      yard.play(yard_names[index], move)
      names = yard.books.values().filter(book => book.is_open()).map(book => book.sheet).sorted()
      lines = names.map(name => send("shop", "STATUS {name}").replace("OK", name))
      expect_open(lines.map(line => line[..]))
    }
  })
}
