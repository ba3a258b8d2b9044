// Where a `*` in a search's text truncates a word. Such a word keeps the `*` at its end, which no
// word of a record or a name can have.
import ./words { Folding, WordRange, ends_in_word, latest_folding, words_of }

// A `*` truncates if it's directly after a word, and before a space, a comma or the text's end. Any
// other is punctuation, and this puts a space for it.
pub fn without_stray_stars(text: Str) -> Text {
  pieces = text.split('*').list()
  var kept: Text = pieces[0]
  for at in 1..pieces.size {
    is_at_end = at == pieces.size - 1 and pieces[at].is_empty()
    truncates = ends_in_word(pieces[at - 1]) and (is_at_end or pieces[at].get(0) is some(' ' | ','))
    kept.add(if truncates { "*" } else { " " })
    kept.add(pieces[at])
  }

  kept
}

// Cuts a search's text into words, once its stray stars are gone.
pub fn starred_words(text: Str, folding: Folding = latest_folding) -> List<Text> {
  claim text.has('*') or result == words_of(text, folding)

  var words = List<Text>(), rest = text
  loop {
    (piece, after) = rest.cut('*')
    words.append(words_of(piece, folding))
    rest = after else return words
    if edit words.last() is some(word) { word.add("*") }
  }
}

pub fn has_star(words: [Text]) -> Bool { words.any(word => word.has('*')) }

// Returns the words that a search's word matches.
pub fn range_of(sought: Str) -> WordRange {
  claim every word: Text { result.has(word) == fits(sought, word) }

  if sought.strip_suffix("*") is some(stem) { :starting_with(stem) } else { :exactly(sought) }
}

// Whether the words begin with a match for each of those that are sought.
pub fn fit_start(sought: [Text], words: [Text]) -> Bool {
  claim result == (sought.size <= words.size and all_fit(sought, words[..sought.size]))

  if sought.size > words.size { return false }
  for at, each in sought {
    is_match = if each.strip_suffix("*") is some(stem) {
      words[at].starts_with(stem)
    } else {
      words[at] == each
    }

    if not is_match { return false }
  }

  true
}

// ## What the claims mean by a truncated word

pub spec fn fits(sought: [u8], word: [u8]) -> Bool {
  if sought.ends_with("*") { word.starts_with(sought[..sought.size - 1]) } else { word == sought }
}

pub spec fn all_fit(sought: [Text], words: [[u8]]) -> Bool {
  sought.size == words.size and every at in 0..sought.size { fits(sought[at], words[at]) }
}
