import ./query { Pattern }
import ./samples { every_text, titled }
import ./words { words_of }

pub fn parsed(text: Str) -> Query {
  var input = Tokens(text)
  query = read_query(edit input)
  expect input.is_at_end()
  query
}

fn understood(text: Str) -> Text {
  describe(parsed(text)) catch e { e.detail }
}

test understood {
  `Whale`                            => `"whale"`
  `Title:Moby-Dick`                  => `title:"moby dick"`
  `author = "Twain, Mark"`           => `author="twain mark"`
  `note:"white whale" near/3 ahab`   => `note:"white whale" NEAR/3 "ahab"`
  `"L’Histoire d‘Amour, I"`          => `"l'histoire d'amour i"`
  `Qur’an NEAR/1 Hawai''i`           => `"qur'an" NEAR/1 "hawai'i"`
  `"‘Tis the dogs' day"`             => `"tis the dogs day"`
  `author="O'Brien, Flann"`          => `author="o brien flann"`
  "\"Мои’\u{306} дом\""              => "\"Мои'\u{306} дом\""
  `Adventur*`                        => `"adventur*"`
  `author="Twa*, Mark*"`             => `author="twa* mark*"`
  `(Qur’a* NEAR/1 É*,Matʹ*)`         => `"qur'a*" NEAR/1 "e* mat*"`
  `"M*A*S*H *a b** c*. d*'e f'* №*"` => `"m a s h a b c d e f no"`
  `a＊ and*`                         => `"a" AND "and*"`
  `"*"`                              => "expected a letter or a digit to search for"
  `'`                                => "expected a letter or a digit to search for"
  `a b or c and d not e`             => `("a" AND "b") OR ("c" AND "d" AND NOT "e")`
  `a (b OR c)`                       => `"a" AND ("b" OR "c")`
  `NOT (a OR "or")`                  => `NOT ("a" OR "or")`
  ""                                 => "expected a word or a phrase"
  `a AND`                            => "expected a word or a phrase"
  `(a`                               => "expected )"
  `color:red`                        => "expected a field's name"
  `title:"?"`                        => "expected a letter or a digit to search for"
  `a NEAR/-1 b`                      => "expected a number of words after NEAR/"
  `a NEAR/65536 b`                   => "expected a number of words after NEAR/"
  `year:18* NEAR/1 1876`             => `year:"18*" NEAR/1 "1876"`
  `year:1876 NEAR/x 1876-`           => "expected a number of words after NEAR/"
  `year:1876 NEAR/1 1876-`           => "expected a year with no hyphen on each side of NEAR"
  `year=1876- NEAR/x c`              => "expected a year with no hyphen on each side of NEAR"
  `year=1876 NEAR/1 1877`            => "expected a word or a phrase, with quotes around AND, OR, NOT or NEAR"
  `a NEAR b`                         => "expected a word or a phrase, with quotes around AND, OR, NOT or NEAR"
  `a NEAR/1 b NEAR/1 c`              => "expected a word or a phrase, with quotes around AND, OR, NOT or NEAR"
}

test "outside quotes, a `*` that truncates nothing is refused" {
  text = each("wom*n", "*ology", "*", `author="Twain, Mark"*`, "a**", "o'*", "a*'b", "a NEAR/1 *b")
  expect understood(text)
    == "expected a * only directly after a word, and before a space, a comma or the text's end"
}

// Some of these join into another letter once nothing is between them.
const pieces: List<Text> = [
  "'",
  "‘",
  "’",
  " ",
  "\"",
  "a",
  "É",
  "ʼ",
  "№",
  "и",
  "\u{306}",
  "か",
  "\u{3099}",
  "\u{1100}",
  "\u{1161}",
]

test "any text is sought by its readings, and one with apostrophes is written as the same search" {
  for ending in every_text(pieces, 4) { expect_both_readings("a{ending}") }
}

fn expect_both_readings(text: Str) {
  query = parsed(tokens.quote(text))
  :term(term) = query else panic("one text is one term")
  left_out = text.replace("'", "").replace("‘", "").replace("’", "")
  expect Set.of(term.sought)
    == Set.of([text, left_out].map(each => Pattern.phrase(Words(words_of(each)))))
  if left_out != text { expect parsed(describe(query)) == query }
}

test "wherever a `*` is typed, a text finds both its readings, and is written as the same search" {
  marks: List<Text> = ["*", "* ", ",", "'", "’", "a", "É", "ʼ", "№", "и", "\u{306}", "か", "＊"]
  for ending in every_text(marks, 4) {
    text = "a{ending}"
    (phrase, heading) = (parsed(tokens.quote(text)), parsed("title={tokens.quote(text)}"))
    for query in [phrase, heading] {
      expect query.matches(titled(text)) and parsed(describe(query)) == query
    }

    expect phrase.matches(titled(text.replace("'", "").replace("’", "")))
  }
}

test "a query may be nested 15 deep, and no more" {
  opener = each("(", "NOT ")
  nested =
    [15, 16].map(n => opener.repeat(n) + "a" + if opener == "(" { ")".repeat(n) } else { "" })
  expect parsed(nested[0]) succeeds
  expect understood(nested[1]) == "the query is nested too deeply"
}
