// Follows a merged number to the record that was kept.
import ./catalog { Catalog, Entry, Version }
import ./record { RecordId }

// Whether following merges from `id`, if it has any, ends at `kept`.
pub spec fn leads_to(catalog: Catalog, id: RecordId, kept: RecordId) -> Bool {
  opaque
  any steps: Steps { leads_within(catalog, id, kept, steps) }
}

spec data Steps { count: Int }

spec fn leads_within(catalog: Catalog, id: RecordId, kept: RecordId, steps: Steps) -> Bool {
  decreases max(steps.count, 0)

  next = catalog.merged_into(id) else return steps.count >= 0 and id == kept
  steps.count > 0 and leads_within(catalog, next, kept, Steps { count: steps.count - 1 })
}

// The number leads to `kept` and nowhere else, and that's a record which isn't merged.
pub spec fn leads_only_to(catalog: Catalog, id: RecordId, kept: RecordId) -> Bool {
  catalog.entries.row(kept) is some(entry)
    and entry.merged_into is none
    and every other: RecordId { leads_to(catalog, id, other) == (other == kept) }
}

spec fn lead_alike(catalog: Catalog, first: RecordId, second: RecordId) -> Bool {
  every kept: RecordId {
    leads_to(catalog, first, kept) == leads_to(catalog, second, kept)
  }
}

// The record that a number stands for, which is its own unless it has been merged.
pub data Kept { id: RecordId, entry: Entry }

// Remembers where each merged number led, so that a command walks a long chain of merges only once.
pub type Resolver { pub readonly catalog: read Catalog, known: Map<RecordId, RecordId> = Map() }
  claim every merged, kept in @known { lead_alike(@catalog, merged, kept) }

pub fn Resolver.new(catalog: Catalog) -> Resolver { Resolver { catalog } }

// The number has to be in the catalog.
pub fn Resolver.kept(edit self, id: RecordId) -> Kept {
  claim leads_only_to(@catalog, id, result.id) and @catalog.entries.row(result.id) == result.entry

  var number = id, entry = @catalog.member(id), passed = List<RecordId>()
  while entry.merged_into is some(next) {
    invariant @catalog.entries.row(number) == entry and lead_alike(@catalog, id, number)
    invariant every merged in passed { lead_alike(@catalog, merged, number) }

    proof every_step(@catalog, number)
    passed.push(number)
    number = @known.get(number) else next
    entry = @catalog.member(number)
  }

  for merged in passed { @known[merged] = number }
  Kept { id: number, entry }
}

// Returns the record that a client's number stands for.
pub fn look_up(catalog: Catalog, id: RecordId) -> Kept {
  claim if catalog.entries.row(id) is not none {
    succeeds
      and leads_only_to(catalog, id, result.id)
      and catalog.entries.row(result.id) == result.entry
  }

  _ = catalog.get(id)
  var resolver = Resolver(catalog)
  resolver.kept(id)
}

// Returns the record that a set's member stood for in an earlier catalog, as it was then.
pub fn kept_as_of(catalog: Catalog, id: RecordId, version: Version) -> Entry {
  var number = id
  loop {
    entry = catalog.as_of(number, version)
      else panic("a record is added before a set or a merge lists it")
    number = entry.merged_into else return entry
  }
}

// Whether a later change touched the record, or any that its number leads to.
pub fn has_changed_since(catalog: Catalog, id: RecordId, version: Version) -> Bool {
  var number = id
  loop {
    entry = catalog.member(number)
    if entry.version > version { return true }
    number = entry.merged_into else return false
  }
}

// ## Proofs

// Every change is proved to keep the merges in order (see state.stet).
pub proof fn every_number_leads_to_one_record(catalog: Catalog, id: RecordId) {
  require catalog.merges_are_in_order(), catalog.entries.row(id) is not none
  claim any kept: RecordId { leads_only_to(catalog, id, kept) }
  decreases if catalog.entries.row(id) is some(entry) and entry.merged_into is not none {
    catalog.version + 1 - entry.version
  } else {
    0
  }

  if catalog.merged_into(id) is some(next) {
    every_number_leads_to_one_record(catalog, next)
    prove lead_alike(catalog, id, next) by { every_step(catalog, id) }
  }
}

proof fn every_step(catalog: Catalog, id: RecordId) {
  claim every kept: RecordId {
    leads_to(catalog, id, kept)
      == if catalog.merged_into(id) is some(next) {
        leads_to(catalog, next, kept)
      } else {
        id == kept
      }
  } by {
    one_step(catalog, id, kept)
  }
}

proof fn one_step(catalog: Catalog, id: RecordId, kept: RecordId) {
  claim leads_to(catalog, id, kept)
    == if catalog.merged_into(id) is some(next) {
      leads_to(catalog, next, kept)
    } else {
      id == kept
    }

  if catalog.merged_into(id) is some(next) {
    prove every steps: Steps {
      if leads_within(catalog, next, kept, steps) {
        leads_within(catalog, id, kept, Steps { count: steps.count + 1 })
      }
    }
  }
}
