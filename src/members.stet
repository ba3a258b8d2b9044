// The records that a set lists, in the order that it lists them.
import ./record { RecordId }

pub type Members { pub readonly ids: List<RecordId> }
  // No record is listed twice.
  claim @ids.all_distinct(id => id)

// Lists the records in the order of their numbers.
pub fn Members.of(take ids: List<RecordId>) -> Members {
  claim every id: RecordId { result.ids.has(id) == (old ids).has(id) }

  ids.sort()
  ids.dedup()
  Members { ids }
}

pub fn Members.size(self) -> Size { @ids.size }

// Keeps the order.
pub inline fn Members.filter(self, keep: fn(RecordId) -> Bool) -> Members {
  Members { ids: @ids.filter(id => keep(id)) }
}
