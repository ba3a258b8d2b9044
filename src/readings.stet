// How the apostrophes in a search's text are read. One may end a word, as in "l'amour", or be the
// nearest key to a romanization mark, as in "qur'an" for "Qurʼan". So such a text is read both
// ways.
import ./query { Words }
import ./words { Folding, latest_folding, words_of }

// A word or a phrase as the server writes it back, cut at its spaces. Unless it has an apostrophe,
// it's just the words.
pub type Spelling = List<Text> where it.size >= 1

// In the first, an apostrophe ends a word, as it does in a record. The second leaves them all out.
pub data Readings { first: Words, second: Words? }

pub fn Readings.all(self) -> List<Words> {
  if @second is some(second) { [@first, second] } else { [@first] }
}

pub fn readings_of(spelling: Spelling, folding: Folding = latest_folding) -> Readings {
  claim try_readings_of(spelling, folding) == result

  try_readings_of(spelling, folding) else panic("a text with no word isn't given a spelling")
}

// Claims use this, since they can't rely on a call that may panic.
pub fn try_readings_of(spelling: Spelling, folding: Folding = latest_folding) -> Readings? {
  if not spelling.any(part => part.has('\'')) { return Readings { first: spelling, second: none } }
  text = spelling.join(" ")
  Readings { first: try Words.of(words_of(text, folding)), second: second_reading(text, folding) }
}

pub fn second_reading(text: Str, folding: Folding = latest_folding) -> Words? {
  plain = with_plain_apostrophes(text)
  if plain.has('\'') { Words.of(words_of(plain.replace("'", ""), folding)) } else { none }
}

// Returns none if the text has no word.
pub fn spelling_of(text: Str) -> Spelling? {
  first = try Words.of(words_of(text))
  second = second_reading(text) else return first
  tidy = mark_joins(first, second)

  // That can't show a letter that leaving an apostrophe out has made, as of и and its breve.
  reads_the_same = words_of(tidy) == first and words_of(tidy.replace("'", "")) == second
  written = if reads_the_same { tidy } else { with_plain_apostrophes(text) }
  Spelling(written.split(' ').map(part => Text(part)))
}

// Writes the first reading, with an apostrophe wherever the second joins two of its words.
fn mark_joins(first: Words, second: Words) -> Text {
  joined = second.join(" ")
  var text = "", rest: Str = joined
  for at, word in first {
    if at > 0 {
      text.add(if rest.starts_with(" ") { " " } else { "'" })
    }

    text.add(word)
    rest = rest.trim_prefix(" ").trim_prefix(word)
  }

  text
}

fn with_plain_apostrophes(text: Str) -> Text { text.replace("‘", "'").replace("’", "'") }
