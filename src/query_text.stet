// Reads a query from a command, and writes one back.
//
//     query = all { OR all }
//     all   = one { [AND] one }
//     one   = NOT one | ( query ) | year (:|=) span | FIELD = text | [FIELD :] text [NEAR/n text]
import ./query { Query, Term, Words }
import ./readings { spelling_of }
import ./record { Tag }
import ./rejection { Rejection }
import ./stars { starred_words, without_stray_stars }
import ./tokens { Tokens, expected }
import ./years { Span, is_year_text, parse_span }

pub fn read_query(edit input: Tokens) -> Query {
  read_any_of(edit input) catch TooDeep(_) {
    fail Rejection(:limit, "the query is nested too deeply")
  }
}

fn read_any_of(edit input: Tokens) -> Query {
  var parts: List<Query> = [read_all_of(edit input)]
  while input.eat("OR") { parts.push(read_all_of(edit input)) }
  if parts.size == 1 { parts.remove(0) } else { :any_of(parts) }
}

fn read_all_of(edit input: Tokens) -> Query {
  var parts: List<Query> = [read_one(edit input)]
  while not (input.is_at_end() or input.is_at("OR") or input.is_at(")")) {
    _ = input.eat("AND")
    parts.push(read_one(edit input))
  }

  if parts.size == 1 { parts.remove(0) } else { :all_of(parts) }
}

fn read_one(edit input: Tokens) -> Query {
  max_depth 16

  if input.eat("NOT") { return :without(read_one(edit input)) }
  if not input.eat("(") { return :term(read_term(edit input)) }
  inner = read_any_of(edit input)
  if not input.eat(")") { fail expected(")") }
  inner
}

fn read_term(edit input: Tokens) -> Term {
  var text = read_text(edit input), tag: Tag? = none
  is_heading = input.eat("=")
  if is_heading or input.eat(":") {
    tag = Tag.from_name(text.lower_ascii()) else fail expected("a field's name")
    text = read_text_for(tag, edit input)
  }

  if span_in(tag, text) is some(span) {
    if input.eat_prefixed("NEAR/") is not none { fail span_beside_near() }
    return Term(tag, :years(Box.of(span)))
  }

  if is_heading {
    return Term(tag, :heading(Words.of(starred_words(text)) else fail no_word()))
  }

  spelling = spelling_of(text) else fail no_word()
  distance = input.eat_prefixed("NEAR/") else return Term(tag, :phrase(spelling))
  gap = parse_gap(distance) else fail expected("a number of words after NEAR/")
  other = read_text_for(tag, edit input)
  if span_in(tag, other) is not none { fail span_beside_near() }
  Term(tag, :near(spelling, spelling_of(other) else fail no_word(), gap))
}

fn span_in(tag: Tag?, text: Str) -> Span? {
  if tag == :year { parse_span(text) } else { none }
}

// A year's text is checked as it was typed, since ignoring its punctuation would give other years.
fn read_text_for(tag: Tag?, edit input: Tokens) -> Text {
  if tag != :year { return read_text(edit input) }
  input.value(
    "a year's digits, or a span such as 1876-1883, 1876- or -1883, with the earlier year first",
    text => if is_year_text(text) { Text(text) } else { none },
  )
}

// Every `*` that's left in the text truncates a word.
fn read_text(edit input: Tokens) -> Text {
  is_keyword = ["AND", "OR", "NOT", "NEAR"].any(keyword => input.is_at(keyword))
  if is_keyword or input.eat_prefixed("NEAR/") is not none {
    fail expected("a word or a phrase, with quotes around AND, OR, NOT or NEAR")
  }

  is_quoted = input.is_at_quoted()
  typed = input.text("a word or a phrase")
  text = without_stray_stars(typed)
  if text != typed and not is_quoted {
    fail expected("a * only directly after a word, and before a space, a comma or the text's end")
  }

  text
}

fn parse_gap(text: Str) -> u16? { u16.of(try text.parse_digits(10)) }

fn no_word() -> Rejection { expected("a letter or a digit to search for") }

fn span_beside_near() -> Rejection { expected("a year with no hyphen on each side of NEAR") }

// Writes a query as the server understood it.
pub fn describe(query: Query) -> Text {
  match query {
    :term(term) => describe_term(term)
    :all_of(parts) => parts.map(part => describe_part(part)).join(" AND ")
    :any_of(parts) => parts.map(part => describe_part(part)).join(" OR ")
    :without(part) => "NOT {describe_part(part)}"
  }
}

fn describe_part(part: Query) -> Text {
  if part is :all_of(_) | :any_of(_) { "({describe(part)})" } else { describe(part) }
}

pub fn describe_term(term: Term) -> Text {
  separator = if term.asked is :heading(_) { "=" } else { ":" }
  field = if term.tag is some(tag) { "{tag.name}{separator}" } else { "" }
  match term.asked {
    :heading(words) => "{field}{quoted(words)}"
    :phrase(spelling) => "{field}{quoted(spelling)}"
    :near(first, second, gap) => "{field}{quoted(first)} NEAR/{gap} {quoted(second)}"
    :years(span) => "{field}{span.describe()}"
  }
}

fn quoted(words: [Text]) -> Text { tokens.quote(words.join(" ")) }
