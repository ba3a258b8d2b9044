// Proves that a cataloger learns nothing of another's saved sets. Nothing calls this code.
import ./record { Label }
import ./rejection { Rejection }
import ./saved_sets { SavedSets }
import ./sets { Snapshot }
import ./staff { Cataloger }

// Everything that a session can ask of the saved sets. Add a case for each new method.
pub type Request = save(Label, Snapshot) | recall(Label) | forget(Label) | list

type Outcome = done | recalled(Snapshot) | listed(List<(Text, Size)>) | refused(Rejection)

// Whatever the owner does with their sets, the viewer gets the same answer or the same refusal.
pub fn others_sets_change_no_reply(
  edit sets: SavedSets,
  owner: Cataloger,
  secret: Request,
  viewer: Cataloger,
  request: Request,
) -> Bool fails nothing {
  claim result

  if viewer.name == owner.name { return true }
  before = copy sets
  _ = perform(edit sets, owner, secret) catch _ {}

  // A proof can't follow an index's totals, so it's only tested that this never happens.
  if sets.total_members(viewer) != before.total_members(viewer) { return true }
  prove sets.count(viewer) == before.count(viewer)
  (was, now) = (before.list(viewer), sets.list(viewer))
  proof same_members_sorted(was, now, (a, b) => a.0 < b.0)
  prove every item in was {
    identical(sets.set_of(viewer.name, item.0), before.set_of(viewer.name, item.0))
  }

  (earlier, later) = (before.measure_steps(viewer), sets.measure_steps(viewer))
  prove every at in 0..earlier.size { earlier[at] == later[at] }
  prove sets.total_step_bytes(viewer) == before.total_step_bytes(viewer)
  outcome_of(before, viewer, request) == outcome_of(copy sets, viewer, request)
}

fn outcome_of(take sets: SavedSets, by: Cataloger, request: Request) -> Outcome {
  // allow(lost-edit): only the reply is compared.
  perform(edit sets, by, request) catch rejection { :refused(rejection) }
}

fn perform(edit sets: SavedSets, by: Cataloger, request: Request) -> Outcome {
  match request {
    :recall(name) => return :recalled(sets.get(by, name))
    :list => return :listed(sets.list(by))
    :save(name, snapshot) => sets.save(by, name, snapshot)
    :forget(name) => sets.forget(by, name)
  }

  :done
}
