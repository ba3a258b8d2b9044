// A session's numbered sets. A set's members are fixed when it's made, and no number is used twice.
import ./catalog { Version }
import ./members { Members, Operator }
import ./query { Query }
import ./query_text
import ./record { Label, RecordId }
import ./rejection { Rejection }
import ./sorting { SortKey }

const max_sets = 10_000
const max_total_members = 10_000_000

pub type SetNumber = Int where it >= 1

// How a set was made, and from which version of the catalog.
pub type Origin =
  | search(collections: List<Label>, query: Query, version: Version)
  | narrowing(of: SetNumber, query: Query, version: Version)
  | combination(first: SetNumber, operator: Operator, second: SetNumber)
  | sorting(of: SetNumber, keys: List<SortKey>)

// A set that's dropped loses its members. Its origin stays, since later sets may be made from it.
pub data NumberedSet { origin: Origin, members: Members? }

// A set apart from its session. `origins` are the steps that made it, numbered again from 1, and
// the last is its own.
pub data Snapshot { origins: List<Origin>, ids: List<RecordId> } where origins.size >= 1

pub type Sets { pub readonly list: List<NumberedSet> = [] }
  // Nothing but `drop` changes a set that already exists.
  claim every method except [drop] {
    @list.size >= old @list.size and @list[..old @list.size] == old @list
  }

pub fn Sets.new() -> Sets { Sets {} }

// What the claims mean by a set's members. It's none if the set hasn't been made, or was dropped.
pub spec fn Sets.ids_of(self, number: Int) -> List<RecordId>? {
  (try @list.get(number - 1)).members?.ids
}

pub spec fn Sets.newest_ids(self) -> List<RecordId>? { @ids_of(@list.size) }

pub fn Sets.members(self, number: SetNumber) -> read Members {
  claim if @ids_of(number) is some(ids) { succeeds and result.ids == ids } else { fails }

  numbered = @list.get(number - 1) else fail Rejection(:missing, "there is no set #{number}")
  numbered.members else fail Rejection(:missing, "set #{number} has been dropped")
}

// Whether every set that was made has been dropped.
pub fn Sets.is_empty(self) -> Bool {
  claim result == every number: SetNumber { @ids_of(number) is none }

  @list.all(numbered => numbered.members is none)
}

pub fn Sets.origin(self, number: SetNumber) -> read Origin { @list[number - 1].origin }

// Returns the set and all those that it was made from, oldest first.
pub fn Sets.ancestry(self, number: SetNumber) -> List<SetNumber> {
  var ancestors = Set<SetNumber>.of([number])
  for step in reverse 1..number + 1 {
    // A set is only made from earlier ones, so one pass finds them all.
    if ancestors.has(step) { ancestors.extend(@origin(step).sources()) }
  }

  ancestors.keys().sorted()
}

pub fn Sets.add(edit self, origin: Origin, take members: Members) -> SetNumber {
  claim if succeeds {
    result == old @list.size + 1 and @ids_of(result) == (old members).ids
  }

  @check_room(1, members.size())
  @list.push(NumberedSet { origin, members })
  @list.size
}

pub fn Sets.snapshot(self, number: SetNumber) -> Snapshot {
  claim if succeeds { @ids_of(number) == result.ids }

  ids = @members(number).ids
  ancestry = @ancestry(number)
  origins = ancestry.map(step => {
    @origin(step).renumbered(source => ancestry.partition_point(each => each < source) + 1)
  })

  Snapshot { origins: without_repeats(origins), ids }
}

// The earlier steps get numbers too, as sets that have been dropped.
pub fn Sets.restore(edit self, snapshot: Snapshot) -> SetNumber {
  claim if succeeds { result == @list.size and @ids_of(result) == snapshot.ids }

  origins = without_repeats(snapshot.origins)  // An earlier build saved them with their repeats.
  @check_room(origins.size, snapshot.ids.size)
  offset = @list.size
  var restored = List<NumberedSet>()
  for origin in take origins {
    restored.push(NumberedSet {
      origin: origin.renumbered(source => source + offset),
      members: none,
    })
  }

  restored[restored.size - 1].members = Members.restore(snapshot.ids)
  @list.append(restored)
  @list.size
}

// Two recalled sets may share their past, so one that's made from both has those steps twice. Equal
// steps admit the same records, so this keeps the first of each. The last is made from all the
// others, so it equals none of them and stays last.
fn without_repeats(take origins: List<Origin>) -> List<Origin> {
  var distinct = Map<Origin, SetNumber>(), new_numbers = List<SetNumber>()
  for origin in take origins {
    step = origin.renumbered(source => new_numbers[source - 1])
    new_numbers.push(distinct.get_or_insert(step, distinct.size + 1))
  }

  // Steps may take 100 MB, so they're moved out and not copied.
  var kept = List<Origin>()
  for (step, _) in take distinct.into_list() { kept.push(step) }
  kept
}

fn Sets.check_room(self, new_sets: Size, new_members: Size) {
  if @list.size + new_sets > max_sets {
    fail Rejection(:limit, "a session may make {max_sets} sets")
  }

  if @list.sum(numbered => numbered.members?.size() else 0) + new_members > max_total_members {
    fail Rejection(:limit, "a session's sets may list {max_total_members} records, so DROP some")
  }
}

pub fn Sets.drop(edit self, number: SetNumber) {
  claim @list.size == old @list.size
  claim every at in 0..@list.size { at == number - 1 or @list[at] == (old @list)[at] }
  claim @ids_of(number) is none

  _ = @members(number)
  @list[number - 1].members = none
}

pub fn Origin.sources(self) -> List<SetNumber> {
  match self {
    :search(_, _, _) => []
    :narrowing(of, _, _) | :sorting(of, _) => [of]
    :combination(first, _, second) => [first, second]
  }
}

fn Origin.renumbered(self, new_number: fn(SetNumber) -> SetNumber) -> Origin {
  match self {
    :search(_, _, _) => self
    :narrowing(of, query, version) => :narrowing(new_number(of), query, version)
    :combination(first, operator, second) =>
      :combination(new_number(first), operator, new_number(second))
    :sorting(of, keys) => :sorting(new_number(of), keys)
  }
}

pub fn Origin.describe(self) -> Text {
  match self {
    :search(collections, query, _) =>
      "found in {collections.join(" ")} by {query_text.describe(query)}"
    :narrowing(of, query, _) => "narrowed from #{of} by {query_text.describe(query)}"
    :combination(first, operator, second) => "combined as #{first} {operator.keyword} #{second}"
    :sorting(of, keys) => "sorted from #{of} by {keys.map(key => key.describe()).join(" ")}"
  }
}
