// Follows the approved cross-references, so that a search for one form of a name is for all of
// them.
import ./names { Names }
import ./query { Pattern, Query, Term, TextKind, Words, is_read_as }
import ./readings { Readings, Spelling, readings_of, second_reading, try_readings_of }
import ./stars { all_fit, fit_start, has_star }
import ./truncation { Choices, fits_heading, has_key_of, is_heading_of }
import ./words { Key, key_of_words }

pub fn follow(names: Names, query: Query) -> Query {
  claim if names.has_no_chain() { expands_to(names, query, result) }

  match query {
    :term(term) => :term(follow_term(names, term))
    :all_of(parts) => :all_of(parts.map(part => follow(names, part)))
    :any_of(parts) => :any_of(parts.map(part => follow(names, part)))
    :without(part) => :without(follow(names, part))
  }
}

fn follow_term(names: Names, term: Term) -> Term {
  claim if names.has_no_chain() { term_expands_to(names, term, result) }

  if term.tag is some(tag) and not tag.holds_names() { return term }
  sought = term.asked.sought_by(
    ways: (text, kind) => follow_text(names, text, kind),
    choices: (text, kind) => follow_choices(names, text, kind),
  )

  Term { ..term, sought }
}

// ## Terms that have no truncated word

fn follow_text(names: Names, text: Spelling, kind: TextKind) -> List<Words> {
  match kind {
    :heading => forms_of(names, text)
    :phrase => follow_readings(names, readings_of(text))
  }
}

// A text whose first reading is an approved form stands for that name alone. If it kept its own
// second reading, it could find a record that the name's other forms don't.
fn follow_readings(names: Names, readings: Readings) -> List<Words> {
  claim if names.has_no_chain() {
    every words: Words { result.has(words) == stands_for(names, readings, words) }
  }

  // A second reading only adds to what's found.
  claim if names.has_no_chain() {
    every form: Words {
      if is_form_of(names, form, readings.first) { result.has(form) }
    }
  }

  found = readings_of_name(names, readings.first)
  second = readings.second else return found
  if names.is_approved(key_of_words(readings.first)) { return found }
  found + readings_of_name(names, second)
}

fn readings_of_name(names: Names, name: Words) -> List<Words> {
  claim if names.has_no_chain() {
    every words: Words { result.has(words) == is_reading_of(names, words, name) }
  }

  seconds = second_readings(names, key_of_words(name))

  // The preferred form is in every cross-reference, and a NEAR would multiply its repeats.
  Set.of(forms_of(names, name) + seconds).keys()
}

fn second_readings(names: Names, name: Key) -> List<Words> {
  names.written_forms(name).filter_map(text => second_reading(text))
}

fn forms_of(names: Names, words: Words) -> List<Words> {
  claim if names.has_no_chain() {
    every form: Words { result.has(form) == is_form_of(names, form, words) }
  }

  names.all_forms(key_of_words(words)).map(key => words_in(key))
}

pub fn words_in(key: Key) -> Words {
  claim result == key.parts(' ')

  Words(key.split(' ').map(word => Text(word)))
}

// ## Terms that have a truncated word

fn follow_choices(names: Names, text: Spelling, kind: TextKind) -> Choices {
  claim if names.has_no_chain() { are_choices_for(names, text, kind, result) }

  readings = readings_of(text)
  if not has_star(text) { return follow_other_side(names, readings) }
  Choices { readings: readings.all(), forms: forms_reached(names, readings.all(), kind) }
}

// A side of a NEAR that isn't truncated stands for what it would in any other NEAR.
fn follow_other_side(names: Names, readings: Readings) -> Choices {
  claim if names.has_no_chain() { are_plain_choices(names, readings, result) }

  sought = follow_readings(names, readings)
  keys = sought.map(words => key_of_words(words))
  prove every run: Words {
    has_key_of(keys, run) == any words in sought { run.join(" ") == words.join(" ") }
  }

  Choices { readings: readings.all().filter(reading => sought.has(reading)), forms: keys.sorted() }
}

fn forms_reached(names: Names, readings: [Words], kind: TextKind) -> List<Key> {
  claim if names.has_no_chain() {
    every run: Words {
      has_key_of(result, run) == any reading in readings { reaches(names, reading, kind, run) }
    }
  }

  // Each name is followed once, however many of its forms match.
  matched = Set.of(readings.flat_map(reading => names_matching(names, reading, kind)))
  var forms = matched.keys().flat_map(name => keys_sought_for(names, name, kind))
  prove if names.has_no_chain() {
    every run: Words {
      has_key_of(forms, run) == any name in matched { is_sought_for(names, run, name, kind) }
    }
  }

  prove if names.has_no_chain() {
    every name: Key {
      matched.has(name) == any reading in readings { matches_name(names, reading, name, kind) }
    }
  }

  forms.sort()
  forms.dedup()
  forms
}

// Returns their preferred forms.
fn names_matching(names: Names, reading: Words, kind: TextKind) -> List<Key> {
  claim if names.has_no_chain() {
    every name: Key { result.has(name) == matches_name(names, reading, name, kind) }
  }

  prove every form: Key {
    if matches_form(reading, form, kind) { form.starts_with(before_star(reading.join(" "))) }
  } by {
    matches_start_alike(reading, form.parts(' '))
    parts_rejoin(form, form.parts(' '), " ")
  }

  names.starting_with(key_of_words(reading).cut('*').0)
    .filter(pair => fits_form(reading, pair.0, kind) or fits_form(reading, pair.1, kind))
    .map(pair => pair.1)
}

fn fits_form(reading: Words, form: Key, kind: TextKind) -> Bool {
  claim result == matches_form(reading, form, kind)

  words = words_in(form)
  match kind {
    :heading => fits_heading(reading, words)
    :phrase => words.size == reading.size and fit_start(reading, words)
  }
}

// Returns what would be sought if one of the name's approved forms were typed in full.
fn keys_sought_for(names: Names, name: Key, kind: TextKind) -> List<Key> {
  claim if names.has_no_chain() {
    every run: Words {
      has_key_of(result, run) == is_sought_for(names, run, name, kind)
    }
  }

  match kind {
    :heading => names.all_forms(name)
    :phrase =>
      names.all_forms(name) + second_readings(names, name).map(words => key_of_words(words))
  }
}

// ## What the claims mean by following

// The query keeps its shape, and each term seeks all that its texts stand for and nothing else.
pub spec fn expands_to(names: Names, query: Query, followed: Query) -> Bool {
  match query {
    :term(term) => followed is :term(other) and term_expands_to(names, term, other)
    :all_of(parts) => followed is :all_of(others)
      and parts.size == others.size
      and every at in 0..parts.size { expands_to(names, parts[at], others[at]) }
    :any_of(parts) => followed is :any_of(others)
      and parts.size == others.size
      and every at in 0..parts.size { expands_to(names, parts[at], others[at]) }
    :without(part) => followed is :without(other) and expands_to(names, part, other)
  }
}

pub spec fn term_expands_to(names: Names, term: Term, followed: Term) -> Bool {
  if term.tag is not none | some(:author | :subject) { return followed == term }
  if followed != (Term { ..term, sought: followed.sought }) { return false }
  if term.asked.has_star() {
    kind: TextKind = if term.asked is :heading(_) { :heading } else { :phrase }
    return term.asked.is_sought_by(
      followed.sought,
      (text, choices) => are_choices_for(names, text, kind, choices),
    )
  }

  every pattern: Pattern {
    followed.sought.has(pattern) == match (pattern, term.asked) {
      (:heading(form), :heading(name)) => is_form_of(names, form, name)
      (:phrase(words), :phrase(text)) => spells(names, text, words)
      (:near(a, b, gap), :near(first, second, asked_gap)) =>
        spells(names, first, a) and spells(names, second, b) and gap == asked_gap
      (:years(span), :years(asked_span)) => span == asked_span
      else => false
    }
  }
}

pub spec fn are_choices_for(
  names: Names,
  text: Spelling,
  kind: TextKind,
  choices: Choices,
) -> Bool {
  opaque
  if has_star(text) {
    every words: Words { choices.readings.has(words) == is_read_as(text, words) }
      and every run: Words {
        choices.has_form(run)
          == any reading in choices.readings { reaches(names, reading, kind, run) }
      }
  } else {
    try_readings_of(text) is some(readings) and are_plain_choices(names, readings, choices)
  }
}

pub spec fn are_plain_choices(names: Names, text: Readings, choices: Choices) -> Bool {
  opaque
  every words: Words {
    choices.readings.has(words)
      == ((text.first == words or text.second == words) and stands_for(names, text, words))
  }
    and every run: Words {
      choices.has_form(run) == any words: Words {
        stands_for(names, text, words) and run.join(" ") == words.join(" ")
      }
    }
}

// The run of words is sought for a name that the truncated reading matches.
pub spec fn reaches(names: Names, reading: Words, kind: TextKind, run: Words) -> Bool {
  any name: Key {
    matches_name(names, reading, name, kind) and is_sought_for(names, run, name, kind)
  }
}

pub spec fn matches_name(names: Names, reading: Words, preferred: Key, kind: TextKind) -> Bool {
  opaque
  any form: Key {
    names.mentions(form)
      and matches_form(reading, form, kind)
      and names.preferred_form(form) == preferred
  }
}

pub spec fn matches_form(reading: Words, form: Key, kind: TextKind) -> Bool {
  opaque
  match kind {
    :heading => is_heading_of(reading, form.parts(' '))
    :phrase => all_fit(reading, form.parts(' '))
  }
}

pub spec fn is_sought_for(names: Names, run: Words, form: Key, kind: TextKind) -> Bool {
  opaque
  (any key: Key {
    key == run.join(" ") and names.preferred_form(key) == names.preferred_form(form)
  })
    or (kind is :phrase and any text: Text {
      names.is_written_as(form, text)
        and second_reading(text) is some(words)
        and run.join(" ") == words.join(" ")
    })
}

pub spec fn spells(names: Names, spelling: Spelling, words: Words) -> Bool {
  try_readings_of(spelling) is some(text) and stands_for(names, text, words)
}

pub spec fn stands_for(names: Names, text: Readings, words: Words) -> Bool {
  opaque
  is_reading_of(names, words, text.first)
    or (not names.mentions(key_of_words(text.first))
      and text.second is some(second)
      and is_reading_of(names, words, second))
}

// The words are a form of the name, or the second reading of one as an approver wrote it.
pub spec fn is_reading_of(names: Names, words: Words, name: Words) -> Bool {
  is_form_of(names, words, name) or any text: Text {
    names.is_written_as(key_of_words(name), text) and second_reading(text) == words
  }
}

pub spec fn is_form_of(names: Names, form: Words, name: Words) -> Bool {
  any key: Key {
    form == key.parts(' ') and names.preferred_form(key) == names.preferred_form(key_of_words(name))
  }
}

// A name is one of its own forms, so following it never loses a record.
pub proof fn name_is_own_form(names: Names, name: Words) {
  require every word in name { not word.has(' ') }
  claim if key_of_words(name) returns _ { is_form_of(names, name, name) }

  joined_words_split(name)
}

pub proof fn joined_words_split(words: [Text]) {
  require words.size >= 1, every word in words { not word.has(' ') }
  claim words.join(" ").parts(' ') == words

  if words.size > 1 { joined_words_split(words[..words.size - 1]) }
}

spec fn before_star(text: [u8]) -> [u8] { text[..text.find('*') else text.size] }

proof fn matches_start_alike(reading: [Text], words: [[u8]]) {
  require 1 <= reading.size <= words.size, all_fit(reading, words[..reading.size])
  claim words.join(" ").starts_with(before_star(reading.join(" ")))
  claim words.size > reading.size
    or reading.join(" ").has('*')
    or words.join(" ") == reading.join(" ")

  last = words.size - 1
  if words.size > reading.size {
    matches_start_alike(reading, words[..last])
  } else if last > 0 {
    matches_start_alike(reading[..last], words[..last])
  }
}
