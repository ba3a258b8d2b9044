// The sets that catalogers have saved under a name. Each cataloger has their own.
import bytes
import server/saved_state
import server/store
import ./record { Label }
import ./rejection { Rejection }
import ./sets { Snapshot }
import ./staff { Cataloger }

const max_sets_each = 1_000
const max_members_each = 20_000_000
const max_step_bytes_each = 100_000_000

// The owner, and the set's name.
type SetKey = (Text, Text)

// This gives an owner's total without reading their rows.
data SizeIndexes { members: store.Index<Text> }

SizeIndexes is store.Indexes<SetKey, Snapshot> {
  fn add_keys(edit self, key: SetKey, snapshot: Snapshot) {
    @members.add_amount(key.0, snapshot.ids.size)
  }
}

// The memory that the steps behind a set take, which can be far more than its members do.
pub fn step_bytes(snapshot: Snapshot) -> Size {
  Size(bytes.memory_size(snapshot.origins) else panic("a set's steps are plain data"))
}

pub type SavedSets {
  snapshots: store.Table<SetKey, Snapshot, store.InMemory, SizeIndexes> = store.Table(),

  // The `step_bytes` of all an owner's sets, from their first SAVE since the server started. An
  // index could keep this, but the proof in privacy.stet couldn't follow it.
  step_totals: store.Table<Text, Int, store.Unsaved> = store.Table(),
}

pub SavedSets is store.Tables

pub fn SavedSets.new() -> SavedSets { SavedSets {} }

pub fn rules(before: SavedSets, after: SavedSets, edit tx: saved_state.Tx) {
  none_is_edited =
    after.snapshots.all_changes(before.snapshots, (_, was, now) => was is none or now is none)
  kept_unedited = tx.keeps_rule("a saved set never changes", none_is_edited)
  proved require kept_unedited
}

pub spec fn SavedSets.set_of(self, owner: Text, name: Text) -> Snapshot? {
  @snapshots.row((owner, name))
}

pub fn SavedSets.save(edit self, owner: Cataloger, name: Label, snapshot: Snapshot) {
  claim if succeeds { identical(@set_of(owner.name, name), some(snapshot)) }
  claim @snapshots.differs_only_at(old @snapshots, (owner.name, name))

  // A name that's free is only refused for a quota.
  claim if (old self).set_of(owner.name, name) is none {
    succeeds or fails Rejection { code: :limit, .. }
  } else {
    fails
  }

  key: SetKey = (owner.name, name)
  if @snapshots.has(key) {
    fail Rejection(:exists, "you already have a set named {name}")
  }

  if @count(owner) >= max_sets_each
      or @total_members(owner) + snapshot.ids.size > max_members_each {
    fail Rejection(
      :limit,
      "you may save {max_sets_each} sets, with {max_members_each} records in all",
    )
  }

  step_total = @total_step_bytes(owner) + step_bytes(snapshot)
  if step_total > max_step_bytes_each {
    fail Rejection(
      :limit,
      "the steps that made your saved sets may take {max_step_bytes_each} bytes",
    )
  }

  @snapshots.insert(key, snapshot)
  @step_totals.put(owner.name, step_total)
}

pub fn SavedSets.count(self, owner: Cataloger) -> Int { @snapshots.count_under(owner.name) }

pub fn SavedSets.total_members(self, owner: Cataloger) -> Size {
  @snapshots.sum_by(it => it.members, owner.name)
}

pub fn SavedSets.total_step_bytes(self, owner: Cataloger) -> Int {
  @step_totals.get(owner.name) else @measure_steps(owner).sum()
}

// This reads every step of every one of the owner's sets.
pub fn SavedSets.measure_steps(self, owner: Cataloger) -> List<Size> {
  claim if @list(owner) returns saved {
    result.size == saved.size and every at in 0..saved.size {
      @set_of(owner.name, saved[at].0) is some(snapshot) and result[at] == step_bytes(snapshot)
    }
  }

  @list(owner)
    .map(((name, _)) => @step_bytes_of((owner.name, name)) else panic("the set was listed"))
}

fn SavedSets.step_bytes_of(self, key: SetKey) -> Size? {
  @snapshots.read(key, snapshot => step_bytes(snapshot))
}

pub fn SavedSets.get(self, owner: Cataloger, name: Label) -> Snapshot {
  claim if @set_of(owner.name, name) is some(saved) {
    succeeds and identical(result, saved)
  } else {
    fails
  }

  @snapshots.get((owner.name, name)) else fail no_such_set(name)
}

pub fn SavedSets.forget(edit self, owner: Cataloger, name: Label) {
  claim succeeds == ((old self).set_of(owner.name, name) is not none)
  claim @set_of(owner.name, name) is none
  claim @snapshots.differs_only_at(old @snapshots, (owner.name, name))

  freed = @step_bytes_of((owner.name, name)) else fail no_such_set(name)
  @snapshots.remove((owner.name, name))
  if @step_totals.get(owner.name) is some(total) { @step_totals.put(owner.name, total - freed) }
}

// Returns the name and the size of each of the owner's sets.
pub fn SavedSets.list(self, owner: Cataloger) -> List<(Text, Size)> {
  claim every item: (Text, Size) {
    result.has(item) == (@set_of(owner.name, item.0)?.ids.size == item.1)
  }

  claim result.strictly_sorted((a, b) => a.0 < b.0)

  keys = @snapshots.keys_in(:under(owner.name))
  keys.map(key => (key.1, @size_of(key)))
}

fn SavedSets.size_of(self, key: SetKey) -> Size {
  claim @snapshots.row(key)?.ids.size == result

  @snapshots.read(key, snapshot => snapshot.ids.size) else panic("the key came from the table")
}

fn no_such_set(name: Label) -> Rejection { Rejection(:missing, "you have no set named {name}") }
