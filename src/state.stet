// The stored data, and the changes that the shop can make to it.
import server/saved_state
import server/store
import ./laser { Report }
import ./layout { Layout }
import ./progress { Progress }
import ./refusal { Refusal }
import ./terms { Name }

// Only the name of a closed sheet is kept. It stops the same sheet from being published, and its
// parts counted, again.
data Closed {}

// An open sheet has a layout and a progress. They're separate rows, since every report rewrites the
// second, and the first is much larger.
pub type State {
  layouts: store.Table<Name, Frozen<Layout>> = store.Table(),
  progress: store.Table<Name, Progress> = store.Table(),
  closed: store.Table<Name, Closed, store.OnDisk> = store.Table(),
}

pub State is store.Tables

pub const database = saved_state.Database<State>.new()

pub State is saved_state.Stored {
  fn rules(_before: State, _after: State, edit _tx: saved_state.Tx) {}
}

pub fn State.publish(edit self, sheet: Name, plan: Frozen<Layout>) {
  if @layouts.has(sheet) or @closed.has(sheet) { fail Refusal.sheet_exists }
  @progress.insert(sheet, Progress(plan))
  @layouts.insert(sheet, plan)
}

pub fn State.progress_of(self, sheet: Name) -> Progress {
  @progress.get(sheet)
    else fail if @closed.has(sheet) { Refusal.sheet_closed } else { Refusal.no_such_sheet }
}

pub fn State.record(edit self, sheet: Name, number: Size, report: Report) {
  var current = @progress_of(sheet)
  plan = @layouts.get(sheet) else panic("an open sheet has a layout")
  _ = current.apply(plan.parts, number, report)

  if report is :close {
    @layouts.remove(sheet)
    @progress.remove(sheet)
    @closed.insert(sheet, Closed {})
  } else {
    @progress.put(sheet, current)
  }
}
