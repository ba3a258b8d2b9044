// How the apostrophes in a search's text are read. One may end a word, as in "l'amour", or be the
// nearest key to a romanization mark, as in "qur'an" for "Qurʼan". So such a text is read both
// ways.
import ./query { Words }
import ./stars { has_star, starred_words }
import ./words { Folding, latest_folding, words_of }

// A word or a phrase as the server writes it back, cut at its spaces. Unless it has an apostrophe,
// it's just the words, with a `*` on each that's truncated.
pub type Spelling = List<Text> where it.size >= 1

// In the first, an apostrophe ends a word, as it does in a record. The second leaves them all out.
pub data Readings { first: Words, second: Words? }

pub fn Readings.all(self) -> List<Words> {
  if @second is some(second) { [@first, second] } else { [@first] }
}

pub fn readings_of(spelling: Spelling, folding: Folding = latest_folding) -> Readings {
  claim try_readings_of(spelling, folding) == result

  try_readings_of(spelling, folding) else panic("a text with no word isn't given a spelling")
}

// Claims use this, since they can't rely on a call that may panic.
pub fn try_readings_of(spelling: Spelling, folding: Folding = latest_folding) -> Readings? {
  // No word is truncated unless a `*` was typed.
  claim if result is some(readings) and not has_star(spelling) {
    not has_star(readings.first) and not (readings.second is some(second) and has_star(second))
  }

  if not spelling.any(part => part.has('\'')) { return Readings { first: spelling, second: none } }
  text = spelling.join(" ")
  Readings {
    first: try Words.of(starred_words(text, folding)),
    second: Words.of(starred_words(text.replace("'", ""), folding)),
  }
}

// This is for a name form, where a `*` is only punctuation.
pub fn second_reading(text: Str) -> Words? { Words.of(words_of(try without_apostrophes(text))) }

// Returns none if the text has no word. Its stray stars have to be gone.
pub fn spelling_of(text: Str) -> Spelling? {
  first = try Words.of(starred_words(text))
  left_out = without_apostrophes(text) else return first
  second = Words.of(starred_words(left_out)) else return first
  tidy = mark_joins(first, second)

  // That can't show a letter that leaving an apostrophe out has made, as of и and its breve.
  reads_the_same = starred_words(tidy) == first and starred_words(tidy.replace("'", "")) == second
  written = if reads_the_same { tidy } else { with_plain_apostrophes(text) }
  Spelling(written.split(' ').map(part => Text(part)))
}

// Writes the first reading, with an apostrophe wherever the second joins two of its words.
fn mark_joins(first: Words, second: Words) -> Text {
  joined = second.join(" ")
  var text = "", rest: Str = joined
  for at, word in first {
    if at > 0 {
      text.add(if rest.starts_with(" ") { " " } else { "'" })
    }

    text.add(word)
    rest = rest.trim_prefix(" ").trim_prefix(word)
  }

  text
}

// Returns none if the text has no apostrophe.
fn without_apostrophes(text: Str) -> Text? {
  plain = with_plain_apostrophes(text)
  if plain.has('\'') { plain.replace("'", "") } else { none }
}

fn with_plain_apostrophes(text: Str) -> Text { text.replace("‘", "'").replace("’", "'") }
