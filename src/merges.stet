// Follows a merged number to the record that was kept.
import ./catalog { Catalog, Entry, Version }
import ./record { RecordId }

// The record that a number stands for, which is its own unless it has been merged.
pub data Kept { id: RecordId, entry: Entry }

// Remembers where each merged number led, so that a command walks a long chain of merges only once.
pub type Resolver { pub readonly catalog: read Catalog, known: Map<RecordId, RecordId> = Map() }

pub fn Resolver.new(catalog: Catalog) -> Resolver { Resolver { catalog } }

// The number has to be in the catalog.
pub fn Resolver.kept(edit self, id: RecordId) -> Kept {
  var number = id, entry = @catalog.member(id), passed = List<RecordId>()
  while entry.merged_into is some(next) {
    passed.push(number)
    number = @known.get(number) else next
    entry = @catalog.member(number)
  }

  for merged in passed { @known[merged] = number }
  Kept { id: number, entry }
}

// Returns the record that a client's number stands for.
pub fn look_up(catalog: Catalog, id: RecordId) -> Kept {
  _ = catalog.get(id)
  var resolver = Resolver(catalog)
  resolver.kept(id)
}

// Returns the record that a set's member stood for in an earlier catalog, as it was then.
pub fn kept_as_of(catalog: Catalog, id: RecordId, version: Version) -> Entry {
  var number = id
  loop {
    entry = catalog.as_of(number, version)
      else panic("a record is added before a set or a merge lists it")
    number = entry.merged_into else return entry
  }
}

// Whether a later change touched the record, or any that its number leads to.
pub fn has_changed_since(catalog: Catalog, id: RecordId, version: Version) -> Bool {
  var number = id
  loop {
    entry = catalog.member(number)
    if entry.version > version { return true }
    number = entry.merged_into else return false
  }
}
