import server/scenarios
import ./samples { every_sequence }
import ./scenes { members, send, with_books }

test "a line is split at blanks, symbols and quotes" {
  expect Tokens("a  b=\"c (d)\"\t(é)").rest.map(token => token) == [
    :word("a"),
    :word("b"),
    :symbol("="),
    :quoted("c (d)"),
    :symbol("("),
    :word("é"),
    :symbol(")"),
  ]
}

test "a broken quote or a control character is refused" {
  line = each(`"open`, `"a\n"`, `"a\`, "a\rb", "\"a\tb\"", "\u{1b}[2J", "a\u{2028}b")
  expect Tokens(line) fails Rejection { code: :syntax, .. }
}

test "a keyword in quotes is only a text" {
  expect Tokens("and").is_at("AND")
  expect not Tokens(`"AND"`).is_at("AND")
}

test "a quoted text reads back the same" (text: Text) {
  _ = plain_text(text) catch _ { return }
  var tokens = Tokens(quote(text))
  expect tokens.text("a text") == text and tokens.is_at_end()
}

test "pasted quotes are refused, and are punctuation inside straight ones" with scenarios {
  books = [`1 books title="White ships" subject=Whale`, `2 books title="The “white” whale"`]
  with_books(books, () => {
    for command in [
      "FIND “white whale”",
      "FIND title:«white whale»",
      "PROPOSE “Twain, Mark”",
      "ADD 3 books title=“Moby”",
    ] {
      expect send("ann", command) == `ERR syntax use straight quotes ("), not curly or angled ones`
    }

    expect send("ann", "PROPOSALS") == "OK 0 proposals"
    expect send("ann", "SELECT books") == "OK 2 records"
    expect members(`FIND "the “white” whale"`) == [2]
    expect send("ann", "SETS").starts_with("* #1 1 record")
  })
}

test "other pasted quotes aren't refused, and don't make a phrase" with scenarios {
  query = each("‘white whale’", "‹white whale›", "「white whale」")
  books = [`1 books title="White ships" subject=Whale`, `2 books title="The white whale"`]
  with_books(books, () => {
    expect members("FIND {query}") == [1, 2]
    expect send("ann", "SETS").lines()[0] == `* #1 2 records found in books by "white" AND "whale"`
  })
}

test "in any short line, a pasted quote is refused exactly when it's outside straight ones" {
  mark = each("“", "”", "„", "«", "»")

  // Each piece is whole, so only the first has the mark outside straight quotes.
  pieces: List<Text> = [mark, "\"{mark}\"", "\"\\\"{mark}\\\\\"", "a", "’", " ", "=", "("]
  for sequence in every_sequence(pieces, 4) {
    line = sequence.join("")
    if sequence.has(mark) {
      expect Tokens(line) fails Rejection { code: :syntax, .. }
    } else {
      expect Tokens(line) succeeds
    }
  }
}
