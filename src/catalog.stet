// The stored records, and every text that each has had.
import server/saved_state
import server/store
import ./record { Label, Record, RecordId }
import ./rejection { Rejection }

// The number of changes that have been made to records. It names the catalog as it was then.
pub type Version = Size

// A record as the change numbered `version` left it. A withdrawn one keeps its last text, since
// sets may still list it.
pub data Entry { record: Record, version: Version, is_withdrawn: Bool }

data EntryIndexes { collection: store.Index<Text> }

EntryIndexes is store.Indexes<RecordId, Entry> {
  fn add_keys(edit self, _id: RecordId, entry: Entry) {
    if entry.is_withdrawn { return }
    @collection.add(entry.record.collection)
  }
}

pub type Catalog {
  pub readonly version: Version = 0,
  entries: store.Table<RecordId, Entry, store.InMemory, EntryIndexes> = store.Table(),
  superseded: store.Table<(RecordId, Version), Entry> = store.Table(),
}

pub Catalog is store.Tables

pub fn Catalog.new() -> Catalog { Catalog {} }

// These let a set be shown and explained, however old it is.
pub fn rules(before: Catalog, after: Catalog, edit tx: saved_state.Tx) {
  texts_are_kept = after.entries.all_changes(before.entries, (id, was, now) => {
    earlier = was else return true
    now is not none and after.superseded.get((id, earlier.version)) == earlier
  })

  tx.guard_rule("a record is never removed, and its earlier text is kept", texts_are_kept)

  past_is_fixed = after.superseded.all_old_rows(before.superseded, _ => false)
  tx.guard_rule("a record's earlier text never changes", past_is_fixed)
}

// ## Reading

pub fn Catalog.get(self, id: RecordId) -> Entry {
  @entries.get(id) else fail Rejection(:missing, "there is no record {id}")
}

// Returns the record as it was in an earlier catalog, or none if it hadn't been added yet.
pub fn Catalog.as_of(self, id: RecordId, version: Version) -> Entry? {
  latest = try @entries.get(id)
  if latest.version <= version { return latest }
  var earlier = @superseded.all().under(id).through((id, version)).reversed()
  (try earlier.next()).value()
}

// ## Collections

// A collection exists for as long as it has a record that isn't withdrawn.
pub fn Catalog.collections(self) -> List<Label> {
  var names = List<Label>()
  loop {
    previous: Text = names.last() else ""
    var later = @entries.all_by(it => it.collection).after(previous)
    row = later.next() else return names
    names.push(row.value().record.collection)
  }
}

pub fn Catalog.size_of(self, collection: Label) -> Int {
  @entries.count_by(it => it.collection, collection)
}

// ## Changing

pub fn Catalog.add(edit self, id: RecordId, record: Record) {
  if @entries.has(id) { fail Rejection(:exists, "there is already a record {id}") }
  @write(id, record, is_withdrawn: false)
}

// This also brings back a record that was withdrawn.
pub fn Catalog.replace(edit self, id: RecordId, record: Record) {
  _ = @get(id)
  @write(id, record, is_withdrawn: false)
}

pub fn Catalog.withdraw(edit self, id: RecordId) {
  entry = @get(id)
  if not entry.is_withdrawn { @write(id, entry.record, is_withdrawn: true) }
}

fn Catalog.write(edit self, id: RecordId, record: Record, is_withdrawn: Bool) {
  if @entries.get(id) is some(earlier) { @superseded.insert((id, earlier.version), earlier) }
  @version += 1
  @entries.put(id, Entry { record, version: @version, is_withdrawn })
}
