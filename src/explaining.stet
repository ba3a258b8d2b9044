// Explains how a record entered a set. Nothing is kept for each member: the steps that made the set
// are run again on that one record, each with the text that the record had at the time.
import ./catalog { Catalog }
import ./merges { has_changed_since, kept_as_of }
import ./query { Matcher, Query, Term }
import ./query_text { describe, describe_term }
import ./record { RecordId }
import ./rejection { Rejection }
import ./sets { Origin, SetNumber, Sets }

// Returns lines that go back from the set to the searches that found the record.
pub fn explain(catalog: Catalog, sets: Sets, number: SetNumber, id: RecordId) -> List<Text> {
  if not sets.members(number).ids.has(id) {
    fail Rejection(:missing, "record {id} isn't in #{number}")
  }

  ancestry = sets.ancestry(number)
  var holders = Set<SetNumber>()
  for step in ancestry {
    if admitted(catalog, sets.origin(step), id, holders) { holders.add(step) }
  }

  if not holders.has(number) { panic("the steps that made a set admit each of its members") }

  var lines = List<Text>(), on_route = Set<SetNumber>.of([number])
  for step in ancestry.reversed() {
    if not on_route.has(step) { continue }
    origin = sets.origin(step)
    lines.push("#{step} {origin.describe()}")
    for reason in reasons_for_step(catalog, origin, id) { lines.push("#{step}: {reason}") }
    for source in origin.sources() {
      if holders.has(source) {
        on_route.add(source)
      } else {
        lines.push("#{step}: it isn't in #{source}")
      }
    }
  }

  lines
}

// Whether a step took the record, given the earlier sets that hold it.
fn admitted(catalog: Catalog, origin: Origin, id: RecordId, holders: Set<SetNumber>) -> Bool {
  match origin {
    :search(collections, query, version) => {
      entry = catalog.as_of(id, version) else return false
      collections.has(entry.record.collection)
        and not entry.is_withdrawn_or_merged
        and query.matches(entry.record)
    }
    :narrowing(of, query, version) =>
      holders.has(of) and query.matches(kept_as_of(catalog, id, version).record)
    :combination(first, :both, second) => holders.has(first) and holders.has(second)
    :combination(first, :either, second) => holders.has(first) or holders.has(second)
    :combination(first, :first_only, second) => holders.has(first) and not holders.has(second)
    :sorting(of, _) => holders.has(of)
  }
}

fn reasons_for_step(catalog: Catalog, origin: Origin, id: RecordId) -> List<Text> {
  (:search(_, query, version) | :narrowing(_, query, version)) = origin else return []
  entry = kept_as_of(catalog, id, version)
  var matcher = Matcher(entry.record)
  var reasons = reasons_for_match(query, edit matcher)
  if has_changed_since(catalog, id, version) { reasons.push("the record has changed since then") }
  reasons
}

// The query has to match the record.
fn reasons_for_match(query: Query, edit matcher: Matcher) -> List<Text> {
  match query {
    :term(term) => [reason_for_term(term, edit matcher)]
    :all_of(parts) | :any_of(parts) => {
      var reasons = List<Text>()
      for part in parts {
        if matcher.matches(part) { reasons.append(reasons_for_match(part, edit matcher)) }
      }

      reasons
    }
    :without(part) => ["it doesn't match {describe(part)}"]
  }
}

fn reason_for_term(term: Term, edit matcher: Matcher) -> Text {
  (first, both) = term.own_readings()
  if describe_match(Term { ..term, sought: first }, edit matcher) is some(text) { return text }
  if describe_match(Term { ..term, sought: both }, edit matcher) is some(text) {
    return "{text} with apostrophes left out"
  }

  text = describe_match(term, edit matcher) else panic("the term matches the record")
  "{text} through a cross-reference"
}

fn describe_match(term: Term, edit matcher: Matcher) -> Text? {
  at = try matcher.find_field(term)
  "{describe_term(term)} matches {matcher.record.fields[at].describe()}"
}
