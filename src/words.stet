// How a text is cut into the words that searches compare. Case, accents and punctuation don't
// count.
import text_search
import unicode

// A text's words with a space between them. Headings with the same key are the same heading, and
// they file in the order of their keys, which is word by word.
pub type Key = Text

// The ways that case and accents have been removed. A saved set is explained by running its query
// again, so don't change what one of these does. Add another, and make it the latest.
pub type Folding = common_letters | all_letters

pub const latest_folding: Folding = :all_letters

pub fn key_of(text: Str) -> Key { key_of_words(words_of(text)) }

pub fn key_of_words(words: [Text]) -> Key { words.join(" ") }

pub fn words_of(text: Str, folding: Folding = latest_folding) -> List<Text> {
  claim every word in result { not word.is_empty() and not word.has(' ') }

  // In ASCII, the words are the runs of letters and digits, whatever their case or what's between.
  claim if text.is_ascii() { result == ascii_words(text.lower_ascii()) }

  split(folded(text, folding))
}

fn split(text: Str) -> List<Text> {
  claim every word in result { not word.is_empty() and not word.has(' ') }
  claim if text.is_ascii() { result == ascii_words(text) }

  var words = List<Text>(), word = ""
  for char in text.chars {
    invariant not word.has(' ')
      and every each in words { not each.is_empty() and not each.has(' ') }
    invariant if text.is_ascii() {
      _rest.is_ascii() and every byte in word.bytes { byte is 'a'..='z' | '0'..='9' }
    }

    invariant if text.is_ascii() { ascii_words(text) == words + ascii_words(word + _rest) }

    match role_of(char) {
      :part_of_word => word.push_char(char)
      :separator => end_word(edit words, edit word)
      :whole_word => {
        end_word(edit words, edit word)
        words.push("{char}")
      }
    }
  }

  end_word(edit words, edit word)
  words
}

fn folded(text: Str, folding: Folding) -> Text {
  if text.is_ascii() { return text.lower_ascii() }
  var kept = ""
  for char in text.chars {
    if not is_romanized_sign(char) and not unicode.is_default_ignorable(char) {
      kept.push_char(char)
    }
  }

  by_library = text_search.fold(unicode.nfkc(kept))
  match folding {
    :common_letters => by_library
    :all_letters => if by_library.is_ascii() { by_library } else { fold_the_rest(by_library) }
  }
}

// The library leaves the case of rarer letters, and accents such as the halves of the tie in T︠S︡.
fn fold_the_rest(text: Str) -> Text {
  var kept = ""
  for char in text.chars {
    // Normalizing can bring out a sign that was part of another character.
    if not is_accent(char) and not is_romanized_sign(char) {
      kept.push_char(unicode.fold_char(char))
    }
  }

  kept
}

// Catalogers romanize soft signs, alifs and ayns as these, which nobody types in a search.
fn is_romanized_sign(char: Char) -> Bool { char is '\u{2b9}'..='\u{2bf}' }

// Other marks are part of the spelling, as Devanagari's vowels are, and the two that voice a kana.
fn is_accent(char: Char) -> Bool {
  unicode.category(char).label.starts_with("M")
    and unicode.script(char) is :inherited | :coptic | :cyrillic | :greek | :hebrew | :arabic
    and char is not '\u{3099}' | '\u{309a}'
}

fn end_word(edit words: List<Text>, edit word: Text) {
  if not word.is_empty() { words.push(replace(edit word, "")) }
}

type Role = part_of_word | whole_word | separator

fn role_of(char: Char) -> Role {
  if char is 'a'..='z' | '0'..='9' { return :part_of_word }
  if Int(char) < 128 { return :separator }

  // Letters, marks and numbers have categories that begin with L, M and N.
  if unicode.category(char).label.get(0) is not some('L' | 'M' | 'N') { return :separator }

  // These scripts put no spaces between words, so a word is found as a phrase of characters.
  match unicode.script(char) {
    :han | :hiragana | :katakana | :thai | :lao | :khmer | :myanmar => :whole_word
    else => :part_of_word
  }
}

// ## What the claims mean by a word

// The runs of small letters and digits.
spec fn ascii_words(text: [u8]) -> [[u8]] {
  text.split_where(byte => byte is not 'a'..='z' | '0'..='9').filter(run => not run.is_empty())
}

proof fn first_word(word: [u8], rest: [u8]) {
  about ascii_words(word + rest)

  require every byte in word { byte is 'a'..='z' | '0'..='9' }

  claim ascii_words(word) == if word.is_empty() { [] } else { [word] }
  claim if rest.size > 0 and rest[0] is not 'a'..='z' | '0'..='9' {
    ascii_words(word + rest) == ascii_words(word) + ascii_words(rest[1..])
  }
}
