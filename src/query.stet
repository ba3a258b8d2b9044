// What a cataloger searches for, and which records match it.
import ./nearness { are_near }
import ./readings { Readings, Spelling, readings_of, try_readings_of }
import ./record { Field, Record, Tag }
import ./stars { has_star }
import ./truncation { Choices, Truncated }
import ./words { Folding, latest_folding, words_of }
import ./years { Span }

pub type Words = List<Text> where it.size >= 1

// What a term looks for in a field. It has one of two shapes, which mean the same by a heading, a
// phrase and a NEAR:
// - A plain term has a pattern for each way to read it, and compares whole words.
// - A term with a `*` has one `truncated` pattern, which holds all the choices for each text. A
//   stem may lead to thousands of name forms, too many to try one by one or to pair up in a NEAR.
//
// Plain terms can't take the second shape too. Saved sets hold them in the first, RECALL compares
// steps as they were saved, and their size counts toward a cataloger's quota, which is also why
// there are boxes. So `Asked.sought_by` alone chooses a shape. After that, only matching a field,
// `Term.own_readings` and the choice of index words in search.stet look at it.
pub type Pattern =
  | heading(Words)                // The field has just these words.
  | phrase(Words)                 // It has them in order, with nothing between them.
  | near(Words, Words, gap: u16)  // It has both phrases, with at most `gap` words between them.
  | years(Box<Span>)              // It's a year in the span.
  | truncated(Box<Truncated>)     // It matches a term that has a truncated word.

// How one of a term's texts is matched. They differ in just two ways: only a phrase has a second
// reading, and only a heading whose last word is truncated may stop short of a name form's end.
pub type TextKind =
  | heading  // It's all of a field.
  | phrase   // It's a run of a field's words, as each side of a NEAR is too.

// A pattern as it was typed, before its apostrophes are read. A heading has just one reading.
pub type Asked =
  | heading(Words)
  | phrase(Spelling)
  | near(Spelling, Spelling, gap: u16)
  | years(Box<Span>)

// Returns the patterns for all that its texts stand for. That's given by `choices` if any of its
// words is truncated, and otherwise by `ways`.
pub inline fn Asked.sought_by(
  self,
  ways: fn(Spelling, TextKind) -> List<Words>,
  choices: fn(Spelling, TextKind) -> Choices,
) -> List<Pattern> {
  truncated: Truncated = match self {
    :heading(words) if has_star(words) => :heading(choices(words, :heading))
    :phrase(text) if has_star(text) => :phrase(choices(text, :phrase))
    :near(first, second, gap) if has_star(first) or has_star(second) =>
      :near(choices(first, :phrase), choices(second, :phrase), gap)
    else => return @plain_patterns(ways)
  }

  [:truncated(Box.of(truncated))]
}

// Returns a pattern for each way to read the text, or each way to read both sides of a NEAR.
inline fn Asked.plain_patterns(self, ways: fn(Spelling, TextKind) -> List<Words>) -> List<Pattern> {
  match self {
    :heading(heading) => ways(heading, :heading).map(words => Pattern.heading(words))
    :phrase(text) => ways(text, :phrase).map(words => Pattern.phrase(words))
    :near(first, second, gap) => pairs(ways(first, :phrase), ways(second, :phrase), gap)
    :years(span) => [:years(span)]
  }
}

fn pairs(firsts: [Words], seconds: [Words], gap: u16) -> List<Pattern> {
  claim every pattern in result {
    pattern is :near(a, b, its_gap) and firsts.has(a) and seconds.has(b) and its_gap == gap
  }

  claim every a in firsts {
    every b in seconds { result.has(Pattern.near(a, b, gap)) }
  }

  firsts.flat_map(a => seconds.map(b => Pattern.near(a, b, gap)))
}

// With no tag, a term looks in every field. It matches if any pattern in `sought` does. Those are
// the readings of what was asked for, until cross-references put the forms of a name in their
// place.
pub data Term {
  tag: Tag?,
  asked: Asked,
  sought: List<Pattern>,
  folding: Folding = :common_letters,  // The default is for terms that were saved without one.
}

pub fn Term.new(tag: Tag?, asked: Asked) -> Term {
  claim result.tag == tag and result.asked == asked and result.seeks_own_readings()

  sought = asked.sought_by(
    ways: (text, kind) => if kind is :heading { [text] } else { readings_of(text).all() },
    choices: (text, _) => Choices { readings: readings_of(text).all() },
  )

  Term { tag, asked, sought, folding: latest_folding }
}

// Leaves out what cross-references added. Returns the patterns for the first reading of the term's
// texts, and those for either reading.
pub fn Term.own_readings(self) -> (List<Pattern>, List<Pattern>) {
  if @sought is [:truncated(truncated)] {
    first = truncated.map(choices => Choices { readings: choices.readings.first_items(1) })
    either = truncated.map(choices => Choices { readings: choices.readings })
    return ([:truncated(Box.of(first))], [:truncated(Box.of(either))])
  }

  // A second reading wasn't always sought, as when the first was an approved form.
  both = @asked.plain_patterns((text, _) => @plain_readings(text).all())
  (
    @asked.plain_patterns((text, _) => [@plain_readings(text).first]),
    both.filter(pattern => @sought.has(pattern)),
  )
}

// An earlier build saved some texts as they were typed, when any `*` was punctuation.
fn Term.plain_readings(self, text: Spelling) -> Readings {
  readings_of(Spelling(text.map(part => part.replace("*", " "))), @folding)
}

pub type Query = term(Term) | all_of(List<Query>) | any_of(List<Query>) | without(Query)

pub fn Query.matches(self, record: Record) -> Bool {
  claim result == @is_true_of(record)

  var matcher = Matcher(record)
  matcher.matches(self)
}

// Tries terms on one record. Cutting a field into words costs far more than comparing them, so it's
// done when a term first looks at the field, and the words are kept for the other terms.
pub type Matcher { pub readonly record: read Record, cuts: List<Cut?> }
  claim @cuts.size == @record.fields.size
  claim every at in 0..@cuts.size {
    if @cuts[at] is some(cut) { cut.words == words_of(@record.fields[at].text, cut.folding) }
  }

data Cut { folding: Folding, words: List<Text> }

pub fn Matcher.new(record: Record) -> Matcher {
  Matcher { record, cuts: List<Cut?>.filled(record.fields.size, none) }
}

pub fn Matcher.matches(edit self, query: Query) -> Bool {
  claim @record == old @record
  claim result == query.is_true_of(@record)

  match query {
    :term(term) => @find_field(term) is not none
    :all_of(parts) => {
      for part in parts {
        if not @matches(part) { return false }
      }

      true
    }
    :any_of(parts) => {
      for part in parts {
        if @matches(part) { return true }
      }

      false
    }
    :without(part) => not @matches(part)
  }
}

// Returns the position of the first field that matches.
pub fn Matcher.find_field(edit self, term: Term) -> Size? {
  claim @record == old @record

  // A term matches exactly when one field holds all of it, so it never spans two fields.
  claim (result is not none) == any field in @record.fields { is_within(term, field) }
  claim if result is some(at) {
    at < @record.fields.size and is_within(term, @record.fields[at])
  }

  for at in 0..@record.fields.size {
    if @matches_field(term, at) { return at }
  }

  none
}

fn Matcher.matches_field(edit self, term: Term, at: Size) -> Bool {
  require at < @record.fields.size
  claim @record == old @record
  claim result == is_within(term, @record.fields[at])

  if term.tag is some(tag) and tag != @record.fields[at].tag { return false }
  if @cuts[at] is some(cut) and cut.folding == term.folding { return term.is_in(cut.words) }
  words = words_of(@record.fields[at].text, term.folding)
  is_there = term.is_in(words)
  @cuts[at] = Cut { folding: term.folding, words }
  is_there
}

fn Term.is_in(self, words: [Text]) -> Bool { @sought.any(pattern => pattern.is_in(words)) }

fn Pattern.is_in(self, words: [Text]) -> Bool {
  claim result == occurs(self, words)

  match self {
    :heading(heading) => heading == words
    :phrase(phrase) => any start in 0..words.size { is_at(phrase, words, start) }
    :near(first, second, gap) => are_near(
      first,
      second,
      gap,
      starts: side => starts_of(side, words),
      ends: side => ends_of(side, words),
    )
    :years(span) => words.any(word => span.words().has(word))
    :truncated(truncated) => truncated.is_in(words)
  }
}

fn starts_of(phrase: Words, words: [Text]) -> List<Size> {
  claim every start in result { occurs_at(phrase, words, start) }
  claim every start in 0..words.size {
    if occurs_at(phrase, words, start) { result.has(start) }
  }

  var starts = List<Size>()
  for start in 0..words.size {
    if is_at(phrase, words, start) { starts.push(start) }
  }

  starts
}

fn ends_of(phrase: Words, words: [Text]) -> List<Size> {
  claim every end in result { occurs_at(phrase, words, end - phrase.size) }
  claim every start in 0..words.size {
    if occurs_at(phrase, words, start) { result.has(start + phrase.size) }
  }

  var ends = List<Size>()
  for start in 0..words.size {
    if is_at(phrase, words, start) { ends.push(start + phrase.size) }
  }

  ends
}

fn is_at(phrase: Words, words: [Text], start: Size) -> Bool {
  end = start + phrase.size
  end <= words.size and words[start..end] == phrase
}

// ## What the claims mean by a match

pub spec fn Query.is_true_of(self, record: Record) -> Bool {
  match self {
    :term(term) => any field in record.fields { is_within(term, field) }
    :all_of(parts) => every part in parts { part.is_true_of(record) }
    :any_of(parts) => any part in parts { part.is_true_of(record) }
    :without(part) => not part.is_true_of(record)
  }
}

// Where no name is followed, a text is sought by each of its readings, and by nothing else.
pub spec fn Term.seeks_own_readings(self) -> Bool {
  if @asked.has_star() {
    return @asked.is_sought_by(@sought, (text, choices) => {
      choices.forms.is_empty()
        and every words: Words { choices.readings.has(words) == is_read_as(text, words) }
    })
  }

  every pattern: Pattern {
    @sought.has(pattern) == match (pattern, @asked) {
      (:heading(words), :heading(heading)) => words == heading
      (:phrase(words), :phrase(text)) => is_read_as(text, words)
      (:near(a, b, gap), :near(first, second, asked_gap)) =>
        is_read_as(first, a) and is_read_as(second, b) and gap == asked_gap
      (:years(span), :years(asked_span)) => span == asked_span
      else => false
    }
  }
}

pub spec fn Asked.has_star(self) -> Bool {
  match self {
    :heading(words) => has_star(words)
    :phrase(text) => has_star(text)
    :near(first, second, _) => has_star(first) or has_star(second)
    :years(_) => false
  }
}

// Whether there's one truncated pattern, of the kind that was asked for and with the right choices
// for each text.
pub spec fn Asked.is_sought_by(
  self,
  sought: [Pattern],
  is_right: fn(Spelling, Choices) -> Bool,
) -> Bool {
  sought is [:truncated(truncated)] and match (self, truncated.value) {
    (:heading(words), :heading(choices)) => is_right(words, choices)
    (:phrase(text), :phrase(choices)) => is_right(text, choices)
    (:near(first, second, asked_gap), :near(a, b, gap)) =>
      is_right(first, a) and is_right(second, b) and gap == asked_gap
    else => false
  }
}

pub spec fn is_read_as(spelling: Spelling, words: Words) -> Bool {
  try_readings_of(spelling) is some(text) and (text.first == words or text.second == words)
}

spec fn is_within(term: Term, field: Field) -> Bool {
  (term.tag is none or term.tag == field.tag)
    and any pattern in term.sought { occurs(pattern, words_of(field.text, term.folding)) }
}

pub spec fn occurs(pattern: Pattern, words: [Text]) -> Bool {
  match pattern {
    :heading(heading) => heading == words
    :phrase(phrase) => any start in 0..words.size { occurs_at(phrase, words, start) }
    :near(a, b, gap) => occurs_before(a, b, gap, words) or occurs_before(b, a, gap, words)
    :truncated(truncated) => truncated.occurs(words)
    :years(span) => any word in words {
      (span.first else "0000") <= word <= (span.last else "9999")
    }
  }
}

spec fn occurs_before(first: [Text], second: [Text], gap: Int, words: [Text]) -> Bool {
  any i in 0..words.size {
    any j in 0..words.size {
      occurs_at(first, words, i)
        and occurs_at(second, words, j)
        and i + first.size <= j <= i + first.size + gap
    }
  }
}

pub spec fn occurs_at(phrase: [Text], words: [Text], start: Int) -> Bool {
  0 <= start and start + phrase.size <= words.size and words[start..start + phrase.size] == phrase
}
