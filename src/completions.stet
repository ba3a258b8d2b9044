// Proves that a truncated search finds all that it would with its words completed in any way, or
// with its stars left off. Nothing calls this code.
import ./catalog { Catalog }
import ./following {
  are_choices_for, expands_to, follow, is_form_of, is_reading_of, is_sought_for, joined_words_split,
  matches_form, matches_name, spells, term_expands_to,
}
import ./members { Members }
import ./names { Names }
import ./query { Pattern, Query, Term, TextKind, Words, is_read_as, occurs, occurs_at }
import ./readings { Spelling, try_readings_of }
import ./record { Label, Record, RecordId }
import ./search { have_no_space }
import ./stars { all_fit, has_star }
import ./truncation { Choices, Truncated, is_heading_of }
import ./variants { same_matches }
import ./words { Key, key_of_words }

// Whether `full` is `short` with all the words completed in some of its terms, outside any NOT.
spec fn completes(full: Query, short: Query) -> Bool {
  match (full, short) {
    (:term(a), :term(b)) => a == b or term_completes(a, b)
    (:all_of(parts), :all_of(others)) | (:any_of(parts), :any_of(others)) => parts.size
        == others.size
      and every at in 0..parts.size { completes(parts[at], others[at]) }
    else => full == short
  }
}

spec fn term_completes(full: Term, short: Term) -> Bool {
  if full.tag != short.tag or full.folding != short.folding { return false }
  if full.asked.has_star() or not short.asked.has_star() { return false }
  full.seeks_own_readings() and short.seeks_own_readings() and match (full.asked, short.asked) {
    (:heading(words), :heading(text)) => make_a_key(words)
      and any reading: Words { is_read_as(text, reading) and is_heading_of(reading, words) }
    (:phrase(a), :phrase(b)) => text_completes(a, b)
    (:near(a, c, gap), :near(b, d, other_gap)) =>
      text_completes(a, b) and text_completes(c, d) and gap == other_gap
    else => false
  }
}

spec fn text_completes(full: Spelling, short: Spelling) -> Bool {
  opaque
  if not has_star(short) { return full == short }
  every words: Words {
    if is_read_as(full, words) {
      make_a_key(words)
        and any reading: Words { is_read_as(short, reading) and all_fit(reading, words) }
    }
  }
}

// This is true of the words of any text.
spec fn make_a_key(words: Words) -> Bool { have_no_space(words) and key_of_words(words) returns _ }

// This shows that real queries meet those conditions.
pub fn example() -> (Query, Query) {
  claim completes(result.0, result.1)

  (full, short) = (Spelling(["saki"]), Spelling(["sak*"]))
  _ = key_of_words(full)
  prove has_star(short) and not has_star(full)
  prove make_a_key(full) and all_fit(short, full) and is_read_as(short, short)
  (:term(Term(none, :phrase(full))), :term(Term(none, :phrase(short))))
}

// Neither FIND nor NARROW loses a record.
pub fn truncating_loses_nothing(
  catalog: Catalog,
  names: Names,
  collections: [Label],
  members: Members,
  full: Query,
  short: Query,
  id: RecordId,
) -> Bool {
  proved require names.has_no_chain(), completes(full, short)
  claim result

  (a, b) = (follow(names, full), follow(names, short))
  prove every record: Record {
    if a.is_true_of(record) { b.is_true_of(record) }
  } by {
    query_still_matches(names, full, short, a, b, record)
  }

  (found, still_found) =
    (search.find(catalog, collections, a), search.find(catalog, collections, b))
  (kept, still_kept) = (search.narrow(catalog, members, a), search.narrow(catalog, members, b))
  (still_found.ids.has(id) or not found.ids.has(id))
    and (still_kept.ids.has(id) or not kept.ids.has(id))
}

// `a` and `b` are what `follow` makes of the two queries.
proof fn query_still_matches(
  names: Names,
  full: Query,
  short: Query,
  a: Query,
  b: Query,
  record: Record,
) {
  require names.has_no_chain(), completes(full, short)
  require expands_to(names, full, a), expands_to(names, short, b)
  claim if a.is_true_of(record) { b.is_true_of(record) }

  match (full, short, a, b) {
    (:all_of(p), :all_of(q), :all_of(r), :all_of(s))
        | (:any_of(p), :any_of(q), :any_of(r), :any_of(s)) => {
      prove every at in 0..p.size {
        if r[at].is_true_of(record) { s[at].is_true_of(record) }
      } by {
        query_still_matches(names, p[at], q[at], r[at], s[at], record)
      }
    }
    (:term(p), :term(q), :term(r), :term(s)) if p != q => {
      term_is_covered(names, p, q, r, s)
      if s.sought is [:truncated(truncated)] {
        prove every pattern in r.sought {
          every words: List<Text> {
            if occurs(pattern, words) { occurs(s.sought[0], words) }
          }
        } by {
          pattern_still_occurs(pattern, truncated.value, words)
        }
      }
    }
    else => {
      asks_the_same_as_itself(names, full)
      same_matches(names, full, short, a, b, record)
    }
  }
}

proof fn asks_the_same_as_itself(names: Names, query: Query) {
  claim variants.ask_the_same(names, query, query)

  match query {
    :term(_) => {}
    :all_of(parts) | :any_of(parts) => {
      prove every part in parts { variants.ask_the_same(names, part, part) } by {
        asks_the_same_as_itself(names, part)
      }
    }
    :without(part) => asks_the_same_as_itself(names, part)
  }
}

// Each of the pattern's phrases is among the choices for its place.
spec fn is_covered(pattern: Pattern, truncated: Truncated) -> Bool {
  match (pattern, truncated) {
    (:heading(words), :heading(_)) => truncated.occurs(words)
    (:phrase(words), :phrase(choices)) => choices.has(words)
    (:near(a, b, gap), :near(first, second, its_gap)) =>
      first.has(a) and second.has(b) and gap == its_gap
    else => false
  }
}

proof fn pattern_still_occurs(pattern: Pattern, truncated: Truncated, words: List<Text>) {
  require is_covered(pattern, truncated), occurs(pattern, words)
  claim truncated.occurs(words)

  match (pattern, truncated) {
    (:phrase(phrase), :phrase(choices)) => phrase_still_occurs(phrase, choices, words)
    (:near(a, b, _), :near(first, second, _)) => {
      phrase_still_occurs(a, first, words)
      phrase_still_occurs(b, second, words)
    }
    else => {}
  }
}

proof fn phrase_still_occurs(phrase: Words, choices: Choices, words: List<Text>) {
  require choices.has(phrase)
  claim every start in 0..words.size {
    if occurs_at(phrase, words, start) {
      choices.has_at(words, start, phrase.size) and choices.occur_at(words, start)
    }
  }
}

proof fn term_is_covered(names: Names, full: Term, short: Term, a: Term, b: Term) {
  require names.has_no_chain(), term_completes(full, short)
  require term_expands_to(names, full, a), term_expands_to(names, short, b)
  claim b.sought is [:truncated(truncated)]
    and every pattern in a.sought { is_covered(pattern, truncated.value) }

  if full.tag is none | some(:author | :subject) and b.sought is [:truncated(truncated)] {
    match (full.asked, short.asked, truncated.value) {
      (:heading(words), :heading(text), :heading(choices)) =>
        heading_is_covered(names, words, text, choices)
      (:phrase(p), :phrase(q), :phrase(choices)) => text_is_covered(names, p, q, choices)
      (:near(p, r, _), :near(q, s, _), :near(first, second, _)) => {
        text_is_covered(names, p, q, first)
        text_is_covered(names, r, s, second)
      }
      else => {}
    }
  }
}

proof fn heading_is_covered(names: Names, full: Words, short: Spelling, choices: Choices) {
  require names.has_no_chain(), has_star(short), are_choices_for(names, short, :heading, choices)
  require make_a_key(full),
    any reading: Words { is_read_as(short, reading) and is_heading_of(reading, full) }
  claim every form: Words {
    if is_form_of(names, form, full) { Truncated.heading(choices).occurs(form) }
  } by {
    prove every reading in choices.readings {
      if is_heading_of(reading, full) { form == full or choices.has_form(form) }
    } by {
      name_is_reached(names, short, :heading, choices, reading, full, form)
    }
  }
}

proof fn text_is_covered(names: Names, full: Spelling, short: Spelling, choices: Choices) {
  require names.has_no_chain(),
    text_completes(full, short),
    are_choices_for(names, short, :phrase, choices)
  claim every words: Words {
    if spells(names, full, words) { choices.has(words) }
  } by {
    if has_star(short) {
      prove every name: Words {
        every reading in choices.readings {
          if make_a_key(name) and all_fit(reading, name) and is_reading_of(names, words, name) {
            choices.has(words)
          }
        }
      } by {
        name_is_reached(names, short, :phrase, choices, reading, name, words)
      }
    } else {
      prove choices.has_form(words)
    }
  }
}

// The reading matches `name`, which would be sought by `words`.
proof fn name_is_reached(
  names: Names,
  short: Spelling,
  kind: TextKind,
  choices: Choices,
  reading: Words,
  name: Words,
  words: Words,
) {
  require names.has_no_chain(), has_star(short), are_choices_for(names, short, kind, choices)
  require choices.readings.has(reading), make_a_key(name)
  require if kind is :heading {
    is_heading_of(reading, name) and is_form_of(names, words, name)
  } else {
    all_fit(reading, name) and is_reading_of(names, words, name)
  }

  claim words == name or choices.has_form(words)

  form = key_of_words(name)
  if names.mentions(form) {
    preferred = names.preferred_form(form)
    prove matches_name(names, reading, preferred, kind)

    prove is_sought_for(names, words, preferred, kind)
  }
}
