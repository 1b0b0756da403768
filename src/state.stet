// The stored data. Rows are kept in memory, and each change is synced to a log on disk before its
// response is sent.
import server/saved_state { Tx }
import server/store
import ./rules
import ./units { Name, Speed }

// A link carries footage one way. A cable that works both ways is two links.
pub data Link { from: Name, to: Name, capacity: Speed }

pub type State { pub links: store.Table<Text, Link> = store.Table() }
pub State is store.Tables

pub const database = saved_state.Database<State>.new()

pub State is saved_state.Stored {
  keeps_members = true

  fn rules(before: State, after: State, edit tx: Tx) { rules.guard_change(before, after, edit tx) }
}
