// How a text is cut into the words that searches compare. Case, accents and punctuation don't
// count.
//
// Saved cross-references and sets hold these words, so a change here needs a migration of those.
import text_search
import unicode

// A text's words with a space between them. Headings with the same key are the same heading, and
// they file in the order of their keys, which is word by word.
pub type Key = Text

pub fn key_of(text: Str) -> Key { key_of_words(words_of(text)) }

pub fn key_of_words(words: [Text]) -> Key { words.join(" ") }

pub fn words_of(text: Str) -> List<Text> {
  var words = List<Text>(), word = ""
  for char in folded(text).chars {
    match role_of(char) {
      :part_of_word => word.push_char(char)
      :separator => end_word(edit words, edit word)
      :whole_word => {
        end_word(edit words, edit word)
        words.push("{char}")
      }
    }
  }

  end_word(edit words, edit word)
  words
}

fn folded(text: Str) -> Text {
  if text.is_ascii() { return text.lower_ascii() }
  var kept = ""
  for char in text.chars {
    // Catalogers romanize soft signs, alifs and ayns as these, which nobody types in a search.
    is_romanized_sign = char is '\u{2b9}'..='\u{2bf}'
    if not is_romanized_sign and not unicode.is_default_ignorable(char) { kept.push_char(char) }
  }

  text_search.fold(unicode.nfkc(kept))
}

fn end_word(edit words: List<Text>, edit word: Text) {
  if not word.is_empty() { words.push(replace(edit word, "")) }
}

type Role = part_of_word | whole_word | separator

fn role_of(char: Char) -> Role {
  if char is 'a'..='z' | '0'..='9' { return :part_of_word }
  if Int(char) < 128 { return :separator }

  // Letters, marks and numbers have categories that begin with L, M and N.
  if unicode.category(char).label.get(0) is not some('L' | 'M' | 'N') { return :separator }

  // These scripts put no spaces between words, so a word is found as a phrase of characters.
  match unicode.script(char) {
    :han | :hiragana | :katakana | :thai | :lao | :khmer | :myanmar => :whole_word
    else => :part_of_word
  }
}
