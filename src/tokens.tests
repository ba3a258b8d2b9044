test "a line is split at blanks, symbols and quotes" {
  expect Tokens("a  b=\"c (d)\"\t(é)").rest.map(token => token) == [
    :word("a"),
    :word("b"),
    :symbol("="),
    :quoted("c (d)"),
    :symbol("("),
    :word("é"),
    :symbol(")"),
  ]
}

test "a broken quote or a control character is refused" {
  line = each(`"open`, `"a\n"`, `"a\`, "a\rb", "\"a\tb\"", "\u{1b}[2J", "a\u{2028}b")
  expect Tokens(line) fails Rejection { code: :syntax, .. }
}

test "a keyword in quotes is only a text" {
  expect Tokens("and").is_at("AND")
  expect not Tokens(`"AND"`).is_at("AND")
}

test "a quoted text reads back the same" (text: Text) {
  _ = plain_text(text) catch _ { return }
  var tokens = Tokens(quote(text))
  expect tokens.text("a text") == text and tokens.is_at_end()
}
