// All that the server saves, and the ways to read and change it.
import cores
import error
import tasks
import server/rules
import server/saved_state
import server/store
import ./catalog { Catalog }
import ./names { Names }
import ./record { Label, too_long_to_index }
import ./rejection { Rejection }
import ./saved_sets { SavedSets }
import ./sets { Snapshot }
import ./staff { Cataloger }

pub type State {
  pub catalog: Catalog = Catalog(),
  pub names: Names = Names(),
  pub readonly saved_sets: SavedSets = SavedSets(),  // edited only by `save_set` and `forget_set`
}

pub State is store.Tables

pub const database = saved_state.Database<State>.new()

pub State is saved_state.Stored {
  // This runs after every change, and nothing is saved if a rule is broken.
  fn rules(before: State, after: State, edit tx: saved_state.Tx) {
    catalog.rules(before.catalog, after.catalog, edit tx)
    saved_sets.rules(before.saved_sets, after.saved_sets, edit tx)
    if not tx.skips_proof {
      proved require if before.names.has_no_chain() { after.names.has_no_chain() }
      proved require if before.catalog.merges_are_in_order() { after.catalog.merges_are_in_order() }
    }
  }
}

const read_limits = tasks.Limits { cpu: :total(30s), memory: 256 << 20 }

// Runs `query` on the saved State as it is at one moment. Other sessions get their turns meanwhile,
// and a query that costs too much is stopped without ending its session.
pub fn read<T: Copy + Owned>(query: pure fn(State) -> T fails Rejection uses nothing) -> T {
  state = database.state()
  answer = tasks.isolated(
    limits: read_limits,
    () => cores.compute(() => query(state)),
  ) catch tasks.StopReport(report) {
    Log.line("a query was stopped: {report}")
    fail match report.reason {
      :cpu | :memory => Rejection(:limit, "that takes too much time or memory")
      :panic => Rejection(:down, "the server has a bug")
      :canceled | :shutdown => Rejection(:down, "the command was interrupted")
    }
  }

  answer else fail Rejection(:down, "the server is too busy")
}

// Runs `apply` on a draft of the State, and waits until its edits are on disk. If it fails, they're
// discarded.
pub fn change<T: Copy + Owned>(
  by: Cataloger,
  apply: pure fn(edit State) -> T fails Rejection uses nothing,
) -> T {
  database.change(rules.no_caller(), (state, _) => apply(edit state)) catch error.Error(failure) {
    Log.line("can't save a change by {by.name}: {failure}")

    // Only a record's text can make a key that's too long for an index.
    if failure.server_kind() is :long_key { fail Rejection(:limit, too_long_to_index) }
    if failure.was_rejected() { fail Rejection(:limit, "the change can't be stored") }
    if failure.had_no_effect() { fail Rejection(:down, "nothing was saved") }
    fail Rejection(:unsure, "the change may or may not have been saved")
  }
}

pub fn save_set(owner: Cataloger, name: Label, snapshot: Snapshot) {
  change(owner, state => state.saved_sets.save(owner, name, snapshot))
}

pub fn forget_set(owner: Cataloger, name: Label) {
  change(owner, state => state.saved_sets.forget(owner, name))
}

// Brings an earlier build's cross-references up to date. This is the one change that no cataloger
// makes, and main makes it before it listens.
pub fn refile_names() {
  misfiled = database.state().names.count_misfiled()
  if misfiled == 0 { return }
  database.change(rules.no_caller(), (state, _) => state.names.refile())
  Log.line("refiled {misfiled} cross-references, and PROPOSALS lists any that now conflict")
}
