// Finds the records that match a query. The index only proposes candidates, and the query itself
// decides on each one.
import ./catalog { Catalog, Entry }
import ./following { joined_words_split, words_in }
import ./members { Members }
import ./merges { Resolver, leads_to }
import ./query { Pattern, Query, Words, occurs }
import ./record { Label, Record, RecordId, Tag }
import ./stars { all_fit, range_of }
import ./truncation { Choices, Truncated }
import ./words { Key, WordRange, latest_folding }

// Whether the record is in a selected collection, isn't withdrawn or merged, and matches.
pub spec fn is_found(catalog: Catalog, collections: [Label], query: Query, id: RecordId) -> Bool {
  catalog.entries.row(id) is some(entry)
    and collections.has(entry.record.collection)
    and not entry.is_withdrawn()
    and entry.merged_into is none
    and query.is_true_of(entry.record)
}

pub fn find(catalog: Catalog, collections: [Label], query: Query) -> Members {
  // Nothing is found by mistake, and nothing is missed.
  claim every id: RecordId {
    result.ids.has(id) == is_found(catalog, collections, query, id)
  }

  claim result.ids.is_sorted()

  proposed = collections.flat_map(collection => candidates(catalog, collection, query))
  confirm(catalog, collections, query, Members.of(proposed))
}

fn confirm(catalog: Catalog, collections: [Label], query: Query, proposed: Members) -> Members {
  claim every id: RecordId {
    result.ids.has(id) == (proposed.ids.has(id) and is_found(catalog, collections, query, id))
  }

  claim if proposed.ids.is_sorted() { result.ids.is_sorted() }

  proposed.filter(id => {
    entry = catalog.member(id)
    collections.has(entry.record.collection)
      and not entry.is_withdrawn_or_merged
      and query.matches(entry.record)
  })
}

// Keeps the members whose latest text matches, whatever their collection and even if they're
// withdrawn, since the set still lists those. A merged one has the kept record's text.
pub fn narrow(catalog: Catalog, members: Members, query: Query) -> Members {
  claim every id: RecordId {
    result.ids.has(id)
      == (members.ids.has(id) and any kept: RecordId {
        leads_to(catalog, id, kept)
          and catalog.entries.row(kept) is some(entry)
          and query.is_true_of(entry.record)
      })
  }

  var resolver = Resolver(catalog)
  members.filter(id => query.matches(resolver.kept(id).entry.record))
}

// Words to look up in the index, and how many entries they have there.
data Lookup { words: WordRange, tag: Tag?, cost: Int }

fn candidates(catalog: Catalog, collection: Label, query: Query) -> List<RecordId> {
  claim every id: RecordId {
    if catalog.entries.row(id) is some(entry)
        and entry.is_in(collection)
        and query.is_true_of(entry.record) {
      result.has(id)
    }
  }

  lookups = plan(catalog, collection, query) else return catalog.ids_in(collection)
  if total_cost(lookups) > catalog.size_of(collection) { return catalog.ids_in(collection) }
  lookups.flat_map(lookup => catalog.ids_with_word(collection, lookup.words, lookup.tag))
}

// Returns words that lead to every matching record, or none if there are no such words.
fn plan(catalog: Catalog, collection: Label, query: Query) -> List<Lookup>? {
  claim if result is some(lookups) { covers(lookups, query) }

  match query {
    :term(term) if term.folding != latest_folding => none  // The index has other words.
    :term(term) => {
      index = FieldIndex { catalog, collection, tag: term.tag }
      term.sought.flat_map(pattern => index.plan_pattern(pattern))
    }
    :all_of(parts) => {
      plans = parts.filter_map(part => plan(catalog, collection, part))
      try plans.min_by(lookups => total_cost(lookups))
    }
    :any_of(parts) => {
      var lookups = List<Lookup>()
      for part in parts { lookups.append(try plan(catalog, collection, part)) }
      lookups
    }
    :without(_) => none
  }
}

// Whether every record that matches the query has at least one of the words.
spec fn covers(lookups: [Lookup], query: Query) -> Bool {
  every record: Record {
    if query.is_true_of(record) {
      any lookup in lookups { record.has_word(lookup.words, lookup.tag) }
    }
  }
}

fn total_cost(lookups: [Lookup]) -> Int { lookups.sum(lookup => lookup.cost) }

// The part of the index that a term looks in.
data FieldIndex { catalog: read Catalog, collection: read Label, tag: Tag? }

fn FieldIndex.plan_pattern(self, pattern: Pattern) -> List<Lookup> {
  claim every words: List<Text> {
    if have_no_space(words) and occurs(pattern, words) {
      any lookup in result { @finds(lookup, words) }
    }
  }

  match pattern {
    :heading(words) | :phrase(words) => [@rarest_word(words)]
    :near(first, second, _) => [@rarest_word(first + second)]
    :years(span) => [@rarest([span.words()])]
    :truncated(truncated) => @plan_truncated(truncated.value)
  }
}

fn FieldIndex.plan_truncated(self, truncated: Truncated) -> List<Lookup> {
  claim every words: List<Text> {
    if have_no_space(words) and truncated.occurs(words) {
      any lookup in result { @finds(lookup, words) }
    }
  } by {
    truncation.each_side_occurs(truncated, words)
  }

  match truncated {
    :heading(choices) | :phrase(choices) => @plan_choices(choices)
    :near(first, second, _) => {
      (a, b) = (@plan_choices(first), @plan_choices(second))
      if total_cost(a) <= total_cost(b) { a } else { b }
    }
  }
}

fn FieldIndex.plan_choices(self, choices: Choices) -> List<Lookup> {
  claim every words: List<Text> {
    if have_no_space(words) and any start in 0..words.size { choices.occur_at(words, start) } {
      any lookup in result { @finds(lookup, words) }
    }
  }

  // Reading all of a small collection is quicker than looking up each form in it.
  if choices.forms.size > @catalog.size_of(@collection) { return [@rarest([:starting_with("")])] }

  choices.readings.map(reading => @plan_reading(reading))
    + choices.forms.map(form => @plan_form(form))
}

fn FieldIndex.plan_reading(self, reading: Words) -> Lookup {
  claim every run: List<Text> {
    if all_fit(reading, run) { @finds(result, run) }
  }

  @rarest(reading.map(word => range_of(word)))
}

fn FieldIndex.plan_form(self, form: Key) -> Lookup {
  claim every run: List<Text> {
    if run.size >= 1 and have_no_space(run) and form == run.join(" ") { @finds(result, run) }
  }

  @rarest_word(words_in(form))
}

fn FieldIndex.rarest_word(self, words: [Text]) -> Lookup {
  claim result.tag == @tag and result.words is :exactly(word) and words.has(word)

  @rarest(words.map(word => WordRange.exactly(word)))
}

fn FieldIndex.rarest(self, ranges: [WordRange]) -> Lookup {
  claim result.tag == @tag and ranges.has(result.words)

  lookups = ranges.map(words => {
    Lookup { words, tag: @tag, cost: @catalog.count_word(@collection, words, @tag) }
  })

  lookups.min_by(lookup => lookup.cost) else panic("a pattern has at least one word")
}

// Whether the lookup finds a field that has these words.
spec fn FieldIndex.finds(self, lookup: Lookup, words: [Text]) -> Bool {
  lookup.tag == @tag and any word in words { lookup.words.has(word) }
}

pub spec fn have_no_space(words: [Text]) -> Bool {
  every word in words { not word.has(' ') }
}
