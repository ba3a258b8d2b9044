// How a text is cut into the words that searches compare. Case, accents and punctuation don't
// count.
import text_search
import unicode

// A text's words with a space between them. Headings with the same key are the same heading, and
// they file in the order of their keys, which is word by word.
pub type Key = Text

// Words that are next to each other in alphabetical order, so that an index has them in one place.
pub type WordRange = exactly(Text) | starting_with(Text) | between(first: Text, last: Text)

pub fn WordRange.has(self, word: Str) -> Bool {
  match self {
    :exactly(only) => word == only
    :starting_with(stem) => word.starts_with(stem)
    :between(first, last) => first <= word <= last
  }
}

// The ways that texts have been cut into words, oldest first. A saved set is explained by running
// its query again, so never change what one of these does. Add another, and make it the latest.
pub type Folding =
  | common_letters  // This ignored just the case and accents that the library's folding does.
  | all_letters  // This ignored them in every script.
  | signs_apart  // This kept signs, and more unspaced scripts, from joining their neighbors.
  | respelled  // This read þ as th, and rejoined a letter whose parts an accent had kept apart.

// Each change that a folding made, which all the later ones keep.
table Change        | since: Folding {
  fold_rare_letters | :all_letters
  set_signs_apart   | :signs_apart
  cut_rarer_scripts | :signs_apart
  spell_out_thorn   | :respelled
  rejoin_letters    | :respelled
}

fn Folding.has(self, change: Change) -> Bool { Int(self) >= Int(change.since) }

pub const latest_folding: Folding = :respelled

pub fn key_of(text: Str) -> Key { key_of_words(words_of(text)) }

pub fn key_of_words(words: [Text]) -> Key { words.join(" ") }

pub fn words_of(text: Str, folding: Folding = latest_folding) -> List<Text> {
  claim every word in result { is_word(word) }

  // In ASCII, the words are the runs of letters and digits, whatever their case or what's between.
  claim if text.is_ascii() { result == ascii_words(text.lower_ascii()) }

  split(folded(text, folding), folding)
}

// Whether the text's last word reaches its end, apart from any marks that are ignored.
pub fn ends_in_word(text: Str) -> Bool {
  folded(text, latest_folding).chars.last() is some(char)
    and role_of(char, latest_folding) is not :separator
}

fn split(text: Str, folding: Folding) -> List<Text> {
  claim every word in result { is_word(word) }
  claim if text.is_ascii() { result == ascii_words(text) }

  var words = List<Text>(), word = ""
  for char in text.chars {
    invariant not word.has(' ') and not word.has('*') and every each in words { is_word(each) }
    invariant if text.is_ascii() {
      _rest.is_ascii() and every byte in word.bytes { byte is 'a'..='z' | '0'..='9' }
    }

    invariant if text.is_ascii() { ascii_words(text) == words + ascii_words(word + _rest) }

    match role_of(char, folding) {
      :part_of_word => word.push_char(char)
      :separator => end_word(edit words, edit word)
      :whole_word => {
        end_word(edit words, edit word)
        words.push("{char}")
      }
    }
  }

  end_word(edit words, edit word)
  words
}

fn folded(text: Str, folding: Folding) -> Text {
  if text.is_ascii() { return text.lower_ascii() }
  var kept = ""
  for char in text.chars {
    if is_romanized_sign(char) or unicode.is_default_ignorable(char) { continue }
    if folding.has(:set_signs_apart) and is_symbol(char) {
      // Normalizing spells out a sign such as № or ½, which would then join the word beside it.
      kept.add(if is_trademark(char) { " " } else { " {char} " })
    } else {
      kept.push_char(char)
    }
  }

  by_library = text_search.fold(unicode.nfkc(kept))
  if by_library.is_ascii() or not folding.has(:fold_rare_letters) { return by_library }
  plain = fold_the_rest(by_library, folding)

  // An accent that's now gone may have kept a letter's parts from joining, as two Hangul jamo.
  if folding.has(:rejoin_letters) { unicode.nfc(plain) } else { plain }
}

// Fractions and circled numbers count, but a raised or lowered digit is part of its word.
fn is_symbol(char: Char) -> Bool {
  if Int(char) < 128 or char is '²' | '³' | '¹' | '⁰'..='₉' { return false }
  match unicode.category(char) {
    :math_symbol | :currency_symbol | :modifier_symbol | :other_symbol => true
    :other_number => unicode.script(char) is :common
    else => false
  }
}

// Like ®, these aren't among a title's words.
fn is_trademark(char: Char) -> Bool { char is '™' | '℠' | '\u{1f16a}'..='\u{1f16c}' }

// The library leaves the case of rarer letters, and accents such as the halves of the tie in T︠S︡.
fn fold_the_rest(text: Str, folding: Folding) -> Text {
  var kept = ""
  for char in text.chars {
    // Normalizing can bring out a sign that was part of another character.
    if is_accent(char) or is_romanized_sign(char) { continue }
    letter = unicode.fold_char(char)
    if letter == 'þ' and folding.has(:spell_out_thorn) {
      kept.add("th")
    } else {
      kept.push_char(letter)
    }
  }

  kept
}

// Catalogers romanize soft signs, alifs and ayns as these, which nobody types in a search.
fn is_romanized_sign(char: Char) -> Bool { char is '\u{2b9}'..='\u{2bf}' }

// Other marks are part of the spelling, as Devanagari's vowels are, and the two that voice a kana.
fn is_accent(char: Char) -> Bool {
  unicode.category(char).label.starts_with("M")
    and unicode.script(char) is :inherited | :coptic | :cyrillic | :greek | :hebrew | :arabic
    and char is not '\u{3099}' | '\u{309a}'
}

fn end_word(edit words: List<Text>, edit word: Text) {
  if not word.is_empty() { words.push(replace(edit word, "")) }
}

type Role = part_of_word | whole_word | separator

fn role_of(char: Char, folding: Folding) -> Role {
  if char is 'a'..='z' | '0'..='9' { return :part_of_word }
  if Int(char) < 128 { return :separator }

  // Letters, marks and numbers have categories that begin with L, M and N.
  if unicode.category(char).label.get(0) is not some('L' | 'M' | 'N') { return :separator }

  // These scripts put no spaces between words, so a word is found as a phrase of characters.
  match unicode.script(char) {
    :han | :hiragana | :katakana | :thai | :lao | :khmer | :myanmar => :whole_word
    _ if not folding.has(:cut_rarer_scripts) => :part_of_word
    :bopomofo | :yi | :tangut | :nushu | :khitan_small_script => :whole_word
    :tai_tham | :javanese | :balinese => :whole_word
    else => if is_shared_by_unspaced_scripts(char) { :whole_word } else { :part_of_word }
  }
}

// Unicode gives these to no one script. The commonest is the long vowel mark in サーバー.
fn is_shared_by_unspaced_scripts(char: Char) -> Bool {
  char is 'ー' | '〆' | '〱'..='〵' | '〼' | '\u{3099}' | '\u{309a}' | '\u{a9cf}'
}

// ## What the claims mean by a word

spec fn is_word(word: Str) -> Bool {
  not word.is_empty() and not word.has(' ') and not word.has('*')
}

// The runs of small letters and digits.
spec fn ascii_words(text: [u8]) -> [[u8]] {
  text.split_where(byte => byte is not 'a'..='z' | '0'..='9').filter(run => not run.is_empty())
}

proof fn first_word(word: [u8], rest: [u8]) {
  about ascii_words(word + rest)

  require every byte in word { byte is 'a'..='z' | '0'..='9' }

  claim ascii_words(word) == if word.is_empty() { [] } else { [word] }
  claim if rest.size > 0 and rest[0] is not 'a'..='z' | '0'..='9' {
    ascii_words(word + rest) == ascii_words(word) + ascii_words(rest[1..])
  }
}
