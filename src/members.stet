// The records that a set lists, in the order that it lists them.
import ./record { RecordId }

pub table Operator | keyword: Str {
  both             | "AND"
  either           | "OR"
  first_only       | "NOT"
}

pub type Members { pub readonly ids: List<RecordId> }
  // No record is listed twice.
  claim @ids.all_distinct(id => id)

// Lists the records in the order of their numbers.
pub fn Members.of(take ids: List<RecordId>) -> Members {
  claim every id: RecordId { result.ids.has(id) == (old ids).has(id) }
  claim result.ids.is_sorted()

  ids.sort()
  ids.dedup()
  Members { ids }
}

// Makes the members again from their own `ids`, keeping the order.
pub fn Members.restore(ids: [RecordId]) -> Members {
  claim result.ids == ids

  var seen = Set<RecordId>()
  for id in ids {
    if not seen.add(id) { panic("a set lists each record once") }
  }

  Members { ids }
}

pub fn Members.size(self) -> Size { @ids.size }

// Keeps the order.
pub inline fn Members.filter(self, keep: fn(RecordId) -> Bool) -> Members {
  Members { ids: @ids.filter(id => keep(id)) }
}

// Works out each record's key just once. The sort is stable.
pub inline fn Members.sorted_by<K: Owned>(
  self,
  key: fn(RecordId) -> K,
  is_before: fn(K, K) -> Bool,
) -> Members {
  claim is_permutation(result.ids, @ids)

  var keyed = List<(RecordId, K)>()
  keyed.reserve(@ids.size)
  for at, id in @ids {
    invariant keyed.map(pair => pair.0) == @ids[..at]

    keyed.push((id, key(id)))
  }

  keyed.sort_with((a, b) => is_before(a.1, b.1))
  Members { ids: keyed.map(pair => pair.0) }
}

pub fn combine(first: Members, operator: Operator, second: Members) -> Members {
  claim every id: RecordId {
    result.ids.has(id) == match operator {
      :both => first.ids.has(id) and second.ids.has(id)
      :either => first.ids.has(id) or second.ids.has(id)
      :first_only => first.ids.has(id) and not second.ids.has(id)
    }
  }

  if operator is :either { return Members.of(first.ids + second.ids) }
  in_second = Set.of(second.ids)
  Members.of(first.ids.filter(id => in_second.has(id) == (operator is :both)))
}

// Returns up to `count` records, after skipping `skipped`.
pub fn Members.page(self, skipped: Int, count: Size) -> [RecordId] {
  require skipped >= 0
  claim result.size == max(0, min(count, @ids.size - skipped))
  claim every at, id in result { id == @ids[skipped + at] }

  if skipped >= @ids.size { [] } else { @ids[skipped..].first_items(count) }
}
