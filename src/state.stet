// All that the server saves, and the one way to change it.
import error
import server/rules
import server/saved_state
import server/store
import ./catalog { Catalog }
import ./rejection { Rejection }
import ./staff { Cataloger }

pub type State { pub catalog: Catalog = Catalog() }

pub State is store.Tables

pub const database = saved_state.Database<State>.new()

pub State is saved_state.Stored {
  // This runs after every change, and nothing is saved if a rule is broken.
  fn rules(before: State, after: State, edit tx: saved_state.Tx) {
    catalog.rules(before.catalog, after.catalog, edit tx)
  }
}

// Runs `apply` on a draft of the State, and waits until its edits are on disk. If it fails, they're
// discarded.
pub fn change(by: Cataloger, apply: pure fn(edit State) fails Rejection uses nothing) {
  database.change(rules.no_caller(), (state, _) => apply(edit state)) catch error.Error(failure) {
    Log.line("can't save a change by {by.name}: {failure}")
    if failure.was_rejected() { fail Rejection(:limit, "the change can't be stored") }
    if failure.had_no_effect() { fail Rejection(:down, "nothing was saved") }
    fail Rejection(:unsure, "the change may or may not have been saved")
  }
}
