import codec
import sha256
import server/scenarios
import ./scenes { approve, dialogue, found, members, send, with_books, with_library }

test key_of {
  "Twain, Mark, 1835-1910." => "twain mark 1835 1910"
  "  O'Brien’s  "           => "o brien s"
  "Émile ZOLA"              => "emile zola"
  "E\u{301}mile"            => "emile"
  "Þór Guðrún"              => "thor gudrun"
  "Łódź Straße Søren"       => "lodz strasse soren"
  "ﬁn de siè\u{ad}cle"      => "fin de siecle"
  "Толстой, Лев"            => "толстой лев"
  "Tolʹstoĭ Saʻdī"          => "tolstoi sadi"
  "源氏物語 vol.2"          => "源 氏 物 語 vol 2"
  "प्रेमचंद"                   => "प्रेमचंद"
  "T︠S︡vetaeva, I︠U︡riĭ"        => "tsvetaeva iurii"
  "ⲠⲀⲬⲰⲘ Ϣ"                 => "ⲡⲁⲭⲱⲙ ϣ"
  "ᾨδή ΟΔΟΣ οδός"           => "ωδη οδοσ οδοσ"
  "Java™ №5 8½ H₂O"         => "java no 5 8 1 2 h2o"
  "サーバーLinux"           => "サ ー バ ー linux"
  "?!"                      => ""
}

test "headings file word by word" {
  expect ["New York", "new-york times", "Newark"].map(heading => key_of(heading)).is_sorted()
}

test "a word is found even if a sign or a Japanese word touches it" with scenarios {
  (title, query) = each(
    ("Java™ programming", `title:"java programming"`),
    ("Симфония №5", "симфония 5"),
    ("8½", `title="8 1/2"`),
    ("サーバーLinux入門", "linux"),
    ("スーパー301条", "スーパー"),
  )

  with_library(() => {
    expect send("ann", "ADD 7 books title=\"{title}\"") == "OK added 7"
    expect found(query) == [7]
  })
}

test "a thorn counts as th, in searches, headings and name forms" with scenarios {
  with_books([`1 books author="Þór Jónsson"`, `2 books author="Thor Jonsson"`], () => {
    for query in ["thor", "þor", `author="Thor Jonsson"`, "Þ*"] {
      expect members("FIND {query}") == [1, 2]
    }

    dialogue("""
      ann> BROWSE author
      * 2 "Þór Jónsson"
      OK 1 heading
      """)
    approve("Þórr", "Þór Jónsson")
    expect members("FIND author=Thorr") == [1, 2]
  })
}

test "an accent between two Hangul jamo is ignored" with scenarios {
  titles: List<Text> = ["\u{1100}\u{301}\u{1161}", "\u{ac00}"]
  with_books(["3 books title={titles[0]}", "4 books title={titles[1]}"], () => {
    expect members("FIND {titles[each(0..2)]}") == [3, 4]
    written = send("ann", "SETS").lines()[0].cut_text(" by ").1 else panic("SETS gives the query")
    expect members("FIND {written}") == [3, 4]
  })
}

// ## Every character
// These go by Unicode's own tables, and not by the library's folding.

// Returns the characters that break a rule. Those above U+1FFFF have no case and aren't accents.
fn breaking(rule: fn(Char) -> Bool) -> Text {
  var chars = ""
  for code in 0..0x20000 {
    char = Char.of(u32(code)) else continue
    if not is_of(char, "C") and not rule(char) { chars.push_char(char) }
  }

  chars
}

fn is_of(char: Char, category: Str) -> Bool { unicode.category(char).label.starts_with(category) }

test "a letter's case never counts" {
  expect breaking(char => {
    cases = [unicode.lower_char(char), unicode.upper_char(char), unicode.title_char(char)]
    is_of(char, "M") or cases.all(other => other == char or key_of("a{other}") == key_of("A{char}"))
  }) == ""
}

test "an accent never counts, in any script that has accents" {
  scripts: List<unicode.Script> = [:inherited, :latin, :greek, :coptic, :cyrillic, :hebrew, :arabic]
  exceptions = breaking(char => {
    if not scripts.has(unicode.script(char)) { return true }
    letters = unicode.nfd("{char}").char_list().filter(part => not is_of(part, "M"))
    key_of("a{char}b") == key_of("a{letters.map(letter => "{letter}").join("")}b")
  })

  // Short i is a letter of its own, and the two marks that voice a kana make another syllable.
  expect exceptions == "Йй\u{3099}\u{309a}"
}

test "any punctuation or space ends a word, and is in none" {
  expect breaking(char => {
    not (is_of(char, "P") or is_of(char, "Z")) or key_of("{char}é{char}b{char}") == "e b"
  }) == ""
}

fn spares_neighbors(char: Char) -> Bool {
  words = words_of("a{char}1")
  words.first() == "a" and words.last() == "1"
}

test "no symbol, fraction or circled number hides the word beside it" {
  exceptions = breaking(char => {
    is_sign = is_of(char, "S") or (is_of(char, "No") and unicode.script(char) is :common)
    not is_sign or spares_neighbors(char)
  })

  // These are part of a word, as in H₂O.
  expect exceptions == "²³¹⁰⁴⁵⁶⁷⁸⁹₀₁₂₃₄₅₆₇₈₉"
}

// Unicode gives some characters to no script, because several share them.
test "no character that's written without spaces hides the word beside it" {
  var unspaced = Set<Int>()
  for script in """
      Han Hiragana Katakana Bopomofo Yi Tangut Nushu Khitan_Small_Script
      Thai Lao Khmer Myanmar Tai_Tham Javanese Balinese
      """.words() {
    ranges = unicode.property_ranges("scx={script}") else panic("there's no script {script}")
    for range in ranges.chunks(2) {
      for code in range[0]..=range[1] { _ = unspaced.add(code) }
    }
  }

  exceptions = breaking(char => {
    if not unspaced.has(Int(char)) or is_of(char, "Nd") { return true }  // Digits make up a number.
    spares_neighbors(char) or key_of("a{char}1") == "a1"
  })

  // Latin letters take these tone marks too.
  expect exceptions == "ˇˉˊ\u{02cb}"
}

test "it makes no difference whether a character is composed" {
  expect breaking(char => {
    decomposed = unicode.nfd("{char}")
    decomposed == "{char}" or key_of(decomposed) == key_of("{char}")
  }) == ""
}

test "an accent or an ignored mark never counts, even between the parts of one character" {
  // Short i and two Todhri letters are spelled with an accent, which has to be the first above
  // them.
  own_letters = "Йй\u{105c9}\u{105e4}"
  (mark, expected) = each(
    ("\u{301}", own_letters),
    ("\u{fe20}", own_letters),
    ("\u{20dd}", own_letters),
    ("\u{323}", ""),
    ("\u{5b4}", ""),
    ("\u{34f}", ""),
    ("ʹ", ""),
  )

  exceptions = breaking(char => {
    parts = unicode.nfd("{char}").char_list().map(part => "{part}")
    if parts.size == 1 or not is_of(char, "L") { return true }
    key = key_of(parts.join(mark))
    key == key_of("{char}") and key_of(key) == key
  })

  expect exceptions == expected
}

test "every letter of Latin-1 can be typed in ASCII" {
  exceptions =
    breaking(char => Int(char) > 0xff or not is_of(char, "L") or key_of("{char}").is_ascii())
  expect exceptions == "µ"  // It's the Greek letter.
}

// Unicode also counts modifiers, invisible fillers and some forms of accents as letters.
test "no letter or digit is lost" {
  expect breaking(char => {
    is_ordinary = ["Lu", "Ll", "Lo", "N"].any(category => is_of(char, category))
      and not unicode.is_default_ignorable(char)
      and unicode.nfkc("{char}") == "{char}"
    not is_ordinary or key_of("{char}") != ""
  }) == ""
}

// A client can send back a query as EXPLAIN wrote it.
test "a text's words are cut into the same words again" {
  expect breaking(char => key_of(key_of("a{char}b")) == key_of("a{char}b")) == ""
}

test "a text's words don't depend on what's beyond the punctuation" (first: Text, second: Text) {
  for mark in [" ", ", ", "—", "。"] {
    expect words_of(first + mark + second) == words_of(first) + words_of(second)
  }
}

test "spelling out a thorn moves no other character's headings" {
  expect breaking(char => words_of("a{char}b", :respelled) == words_of("a{char}b", :signs_apart))
    == "Þþ"
}

// If this fails, even after an upgrade of Stet, a saved set may no longer be explained.
test "each folding still gives the words that sets were saved with" {
  var text = ""
  for code in 0..0x20000 {
    if Char.of(u32(code)) is some(char) { text.add("a{char}b ") }
  }

  digests =
    Folding.all.map(folding => codec.hex(sha256.sha256(words_of(text, folding).join(" "))[..8]))
  expect digests == ["f3a0222137fb599e", "500b973ef90aac6d", "c151df94884bf63f", "81ddff328e9613b5"]
}
