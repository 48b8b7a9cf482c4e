// The stored data, and the changes that the shop can make to it.
import server/saved_state
import server/store
import ./layout { Layout }
import ./refusal { Refusal }
import ./terms { Name }

pub type State { layouts: store.Table<Name, Layout> = store.Table() }
pub State is store.Tables

pub const database = saved_state.Database<State>.new()

pub State is saved_state.Stored {
  fn rules(_before: State, _after: State, edit _tx: saved_state.Tx) {}
}

pub fn State.publish(edit self, sheet: Name, layout: Layout) {
  if @layouts.has(sheet) { fail Refusal.sheet_exists }
  @layouts.insert(sheet, layout)
}
