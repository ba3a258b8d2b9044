// Proves that it makes no difference which form of a name is searched for. Nothing calls this code.
import ./catalog { Catalog }
import ./following {
  are_choices_for, are_plain_choices, expands_to, follow, spells, stands_for, term_expands_to,
}
import ./members { Members }
import ./names { Names }
import ./query { Query, Term, TextKind, Words }
import ./readings { Readings, Spelling, try_readings_of }
import ./record { Label, Record, RecordId }
import ./search
import ./stars { all_fit, has_star }
import ./truncation { Choices }
import ./words { Key, key_of_words }

// Whether two queries differ only in the forms that they give for names, at any depth.
pub spec fn ask_the_same(names: Names, first: Query, second: Query) -> Bool {
  match (first, second) {
    (:term(a), :term(b)) => a == b or terms_ask_the_same(names, a, b)
    (:all_of(parts), :all_of(others)) | (:any_of(parts), :any_of(others)) => parts.size
        == others.size
      and every at in 0..parts.size { ask_the_same(names, parts[at], others[at]) }
    (:without(part), :without(other)) => ask_the_same(names, part, other)
    else => false
  }
}

spec fn terms_ask_the_same(names: Names, first: Term, second: Term) -> Bool {
  if first.tag != second.tag or first.folding != second.folding { return false }
  if first.tag is not none | some(:author | :subject) { return false }
  match (first.asked, second.asked) {
    (:heading(a), :heading(b)) => not has_star(a) and not has_star(b) and is_same_name(names, a, b)
    (:phrase(a), :phrase(b)) => spell_the_same_name(names, a, b)
    (:near(a, c, gap), :near(b, d, other_gap)) =>
      spell_the_same_name(names, a, b) and spell_the_same_name(names, c, d) and gap == other_gap
    else => false
  }
}

// Apostrophes only tell two spellings of a form apart if no approved cross-reference has it. A
// truncated text isn't a form.
spec fn spell_the_same_name(names: Names, first: Spelling, second: Spelling) -> Bool {
  if has_star(first) or has_star(second) { return first == second }
  try_readings_of(first) is some(a)
    and try_readings_of(second) is some(b)
    and is_same_name(names, a.first, b.first)
    and (names.mentions(key_of_words(a.first)) or a.second == b.second)
}

// They're the same form, or one is an approved variant of the other, or both are of a third.
spec fn is_same_name(names: Names, first: Words, second: Words) -> Bool {
  (a, b) = (key_of_words(first), key_of_words(second))
  a == b or names.is_variant_of(a, b) or names.is_variant_of(b, a) or any third: Key {
    names.is_variant_of(a, third) and names.is_variant_of(b, third)
  }
}

// FIND gives the same records, in the same order.
pub fn variants_find_the_same(
  catalog: Catalog,
  names: Names,
  collections: [Label],
  first: Query,
  second: Query,
) -> Bool {
  proved require names.has_no_chain(), ask_the_same(names, first, second)
  claim result

  (a, b) = follow_both(names, first, second)
  (by_a, by_b) = (search.find(catalog, collections, a), search.find(catalog, collections, b))
  proof same_members_sorted(by_a.ids, by_b.ids, (x, y) => x < y)
  by_a.ids == by_b.ids
}

// NARROW keeps the same members.
pub fn variants_narrow_the_same(
  catalog: Catalog,
  names: Names,
  members: Members,
  first: Query,
  second: Query,
  id: RecordId,
) -> Bool {
  proved require names.has_no_chain(), ask_the_same(names, first, second)
  claim result

  (a, b) = follow_both(names, first, second)
  search.narrow(catalog, members, a).ids.has(id) == search.narrow(catalog, members, b).ids.has(id)
}

fn follow_both(names: Names, first: Query, second: Query) -> (Query, Query) {
  proved require names.has_no_chain(), ask_the_same(names, first, second)
  claim every record: Record { result.0.is_true_of(record) == result.1.is_true_of(record) }

  (a, b) = (follow(names, first), follow(names, second))
  prove every record: Record { a.is_true_of(record) == b.is_true_of(record) } by {
    same_matches(names, first, second, a, b, record)
  }

  (a, b)
}

// `a` and `b` are what `follow` makes of the two queries.
pub proof fn same_matches(
  names: Names,
  first: Query,
  second: Query,
  a: Query,
  b: Query,
  record: Record,
) {
  require names.has_no_chain(), ask_the_same(names, first, second)
  require expands_to(names, first, a), expands_to(names, second, b)
  claim a.is_true_of(record) == b.is_true_of(record)

  match (first, second, a, b) {
    (:all_of(p), :all_of(q), :all_of(r), :all_of(s))
        | (:any_of(p), :any_of(q), :any_of(r), :any_of(s)) => {
      prove every at in 0..p.size { r[at].is_true_of(record) == s[at].is_true_of(record) } by {
        same_matches(names, p[at], q[at], r[at], s[at], record)
      }
    }
    (:without(p), :without(q), :without(r), :without(s)) => same_matches(names, p, q, r, s, record)
    (:term(p), :term(q), :term(r), :term(s)) if p.asked.has_star() =>
      same_truncated_matches(names, p, q, r, s)
    (_, _, :term(r), :term(s)) => {
      prove r.tag == s.tag
        and every pattern: query.Pattern { r.sought.has(pattern) == s.sought.has(pattern) }
    }
    else => {}
  }
}

proof fn same_truncated_matches(names: Names, first: Term, second: Term, a: Term, b: Term) {
  require names.has_no_chain(),
    first.asked.has_star(),
    first == second or terms_ask_the_same(names, first, second)
  require term_expands_to(names, first, a), term_expands_to(names, second, b)
  claim a == b
    or (a.sought is [:truncated(x)]
      and b.sought is [:truncated(y)]
      and every words: List<Text> { x.occurs(words) == y.occurs(words) })

  if a != b and (a.sought, b.sought) is ([:truncated(x)], [:truncated(y)]) {
    match (first.asked, second.asked, x.value, y.value) {
      (:heading(p), :heading(q), :heading(c), :heading(d)) =>
        same_choices(names, p, q, :heading, c, d)
      (:phrase(p), :phrase(q), :phrase(c), :phrase(d)) => same_choices(names, p, q, :phrase, c, d)
      (:near(p, r, _), :near(q, s, _), :near(c, e, _), :near(d, f, _)) => {
        same_choices(names, p, q, :phrase, c, d)
        same_choices(names, r, s, :phrase, e, f)
      }
      else => {}
    }
  }
}

proof fn same_choices(
  names: Names,
  first: Spelling,
  second: Spelling,
  kind: TextKind,
  a: Choices,
  b: Choices,
) {
  require names.has_no_chain(), first == second or spell_the_same_name(names, first, second)
  require are_choices_for(names, first, kind, a), are_choices_for(names, second, kind, b)
  claim every run: List<Text> { a.has_form(run) == b.has_form(run) }
  claim if has_star(first) {
    every words: Words { a.readings.has(words) == b.readings.has(words) }
  }

  claim every run: List<Text> { a.has(run) == b.has(run) }

  if has_star(first) {
    prove every words: Words { a.readings.has(words) == b.readings.has(words) }
    prove every run: Words { a.has_form(run) == b.has_form(run) }
  } else {
    prove every words: Words { spells(names, first, words) == spells(names, second, words) }
    if (try_readings_of(first), try_readings_of(second)) is (some(p), some(q)) {
      prove every run: Words { a.has_form(run) == b.has_form(run) } by {
        form_is_shared(names, p, q, a, b, run)
      }
    }

    forms_have_plain_readings(names, first, kind, a)
    forms_have_plain_readings(names, second, kind, b)
  }
}

proof fn form_is_shared(
  names: Names,
  first: Readings,
  second: Readings,
  a: Choices,
  b: Choices,
  run: Words,
) {
  require are_plain_choices(names, first, a), are_plain_choices(names, second, b)
  require every words: Words {
    stands_for(names, first, words) == stands_for(names, second, words)
  }

  claim if a.has_form(run) { b.has_form(run) }
}

proof fn forms_have_plain_readings(names: Names, text: Spelling, kind: TextKind, choices: Choices) {
  require not has_star(text), are_choices_for(names, text, kind, choices)
  claim every run: List<Text> { choices.has(run) == choices.has_form(run) } by {
    prove every reading in choices.readings {
      if all_fit(reading, run) { reading == run }
    }
  }
}
