pub fn parsed(text: Str) -> Query {
  var input = Tokens(text)
  query = read_query(edit input)
  expect input.is_at_end()
  query
}

fn understood(text: Str) -> Text {
  describe(parsed(text)) catch e { e.detail }
}

test understood {
  `Whale`                          => `"whale"`
  `Title:Moby-Dick`                => `title:"moby dick"`
  `author = "Twain, Mark"`         => `author="twain mark"`
  `note:"white whale" near/3 ahab` => `note:"white whale" NEAR/3 "ahab"`
  `a b or c and d not e`           => `("a" AND "b") OR ("c" AND "d" AND NOT "e")`
  `a (b OR c)`                     => `"a" AND ("b" OR "c")`
  `NOT (a OR "or")`                => `NOT ("a" OR "or")`
  ""                               => "expected a word or a phrase"
  `a AND`                          => "expected a word or a phrase"
  `(a`                             => "expected )"
  `color:red`                      => "expected a field's name"
  `title:"?"`                      => "expected a letter or a digit to search for"
  `a NEAR/-1 b`                    => "expected a number of words after NEAR/"
  `a NEAR b`                       => "expected a word or a phrase, with quotes around AND, OR, NOT or NEAR"
  `a NEAR/1 b NEAR/1 c`            => "expected a word or a phrase, with quotes around AND, OR, NOT or NEAR"
}

test "a query may be nested 15 deep, and no more" {
  opener = each("(", "NOT ")
  nested =
    [15, 16].map(n => opener.repeat(n) + "a" + if opener == "(" { ")".repeat(n) } else { "" })
  expect parsed(nested[0]) succeeds
  expect understood(nested[1]) == "the query is nested too deeply"
}
