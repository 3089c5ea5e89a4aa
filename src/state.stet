// The stored data, and the rules that every change to it has to pass.
import server/saved_state { Tx }
import server/store
import ./access
import ./design { Design }

pub type State { pub studies: store.Table<Text, Design> = store.Table() }
pub State is store.Tables

pub const database = saved_state.Database<State>.new()

pub State is saved_state.Stored {
  fn rules(before: State, after: State, edit tx: Tx) {
    State { studies } = after  // A new table won't compile until it's listed here.

    by_scientist = tx.role >= access.scientist_role
    tx.guard_rule(
      "only a scientist changes a study",
      studies.all_changes(before.studies, (_, _, _) => by_scientist),
    )
  }
}
