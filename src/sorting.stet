// Puts a set's members in the order of their fields.
import ./catalog { Catalog }
import ./members { Members }
import ./merges { Resolver }
import ./record { Record, Tag }
import ./words { Key, key_of }

pub data SortKey { tag: Tag, is_descending: Bool }

pub fn SortKey.describe(self) -> Text {
  if @is_descending { "-{@tag.name}" } else { "{@tag.name}" }
}

// A later key orders the records that tie on the earlier ones. Those that tie on all of them keep
// their order.
pub fn sort(catalog: Catalog, members: Members, keys: [SortKey]) -> Members {
  claim is_permutation(result.ids, members.ids)

  var sorted = members, resolver = Resolver(catalog)
  for key in reverse keys {
    sorted = sorted.sorted_by(
      id => filing_key(resolver.kept(id).entry.record, key.tag),
      (a, b) => files_before(a, b, key.is_descending),
    )
  }

  sorted
}

fn filing_key(record: Record, tag: Tag) -> Key? { key_of(try record.first_text(tag)) }

// A record that lacks the field comes last in either direction.
fn files_before(first: Key?, second: Key?, is_descending: Bool) -> Bool {
  match (first, second) {
    (none, _) => false
    (some(_), none) => true
    (some(a), some(b)) => if is_descending { a > b } else { a < b }
  }
}
