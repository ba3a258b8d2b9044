// Finds the records that match a query. The index only proposes candidates, and the query itself
// decides on each one.
import ./catalog { Catalog }
import ./members { Members }
import ./query { Pattern, Query }
import ./record { Label, RecordId, Tag }

pub fn find(catalog: Catalog, collections: [Label], query: Query) -> Members {
  // Whatever is found is in a selected collection, isn't withdrawn, and matches.
  claim every id in result.ids {
    catalog.entries.row(id) is some(entry)
      and collections.has(entry.record.collection)
      and not entry.is_withdrawn
      and query.matches(entry.record)
  }

  proposed = collections.flat_map(collection => candidates(catalog, collection, query))
  Members.of(proposed).filter(id => {
    entry = catalog.member(id)
    collections.has(entry.record.collection)
      and not entry.is_withdrawn
      and query.matches(entry.record)
  })
}

// Keeps the members whose latest text matches, whatever their collection and even if they're
// withdrawn, since the set still lists those.
pub fn narrow(catalog: Catalog, members: Members, query: Query) -> Members {
  claim every id: RecordId {
    result.ids.has(id)
      == (members.ids.has(id)
        and catalog.entries.row(id) is some(entry)
        and query.matches(entry.record))
  }

  members.filter(id => query.matches(catalog.member(id).record))
}

// A word to look up in the index, and how many entries it has there.
data Lookup { word: Text, tag: Tag?, cost: Int }

fn candidates(catalog: Catalog, collection: Label, query: Query) -> List<RecordId> {
  lookups = plan(catalog, collection, query) else return catalog.ids_in(collection)
  if total_cost(lookups) > catalog.size_of(collection) { return catalog.ids_in(collection) }
  lookups.flat_map(lookup => catalog.ids_with_word(collection, lookup.word, lookup.tag))
}

// Returns words of which every matching record has at least one, or none if there are no such
// words.
fn plan(catalog: Catalog, collection: Label, query: Query) -> List<Lookup>? {
  match query {
    :term(term) => term.sought.map(pattern => rarest_word(catalog, collection, term.tag, pattern))
    :all_of(parts) => {
      plans = parts.filter_map(part => plan(catalog, collection, part))
      try plans.min_by(lookups => total_cost(lookups))
    }
    :any_of(parts) => {
      var lookups = List<Lookup>()
      for part in parts { lookups.append(try plan(catalog, collection, part)) }
      lookups
    }
    :without(_) => none
  }
}

fn total_cost(lookups: [Lookup]) -> Int { lookups.sum(lookup => lookup.cost) }

fn rarest_word(catalog: Catalog, collection: Label, tag: Tag?, pattern: Pattern) -> Lookup {
  lookups = pattern.words().map(word => {
    Lookup { word, tag, cost: catalog.count_word(collection, word, tag) }
  })

  lookups.min_by(lookup => lookup.cost) else panic("a pattern has at least one word")
}
