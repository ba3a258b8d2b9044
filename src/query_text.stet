// Reads a query from a command, and writes one back.
//
//     query  = all { OR all }
//     all    = one { [AND] one }
//     one    = NOT one | ( query ) | term
//     term   = [FIELD :] text [NEAR/n text] | FIELD = text
//            | year : digits [NEAR/n digits] | year = digits | year (:|=) span
//     digits = DIGIT { DIGIT } [*]
//     span   = YYYY-YYYY | YYYY- | -YYYY
//
// FIELD is any field but `year`. A text, digits or a span is one token, with or without quotes.
import ./query { Asked, Query, Term, Words }
import ./readings { spelling_of }
import ./record { Tag }
import ./rejection { Rejection }
import ./stars { starred_words, without_stray_stars }
import ./tokens { Tokens, expected }
import ./years { YearText, parse_year_text }

pub fn read_query(edit input: Tokens) -> Query {
  read_any_of(edit input) catch TooDeep(_) {
    fail Rejection(:limit, "the query is nested too deeply")
  }
}

fn read_any_of(edit input: Tokens) -> Query {
  var parts: List<Query> = [read_all_of(edit input)]
  while input.eat("OR") { parts.push(read_all_of(edit input)) }
  if parts.size == 1 { parts.remove(0) } else { :any_of(parts) }
}

fn read_all_of(edit input: Tokens) -> Query {
  var parts: List<Query> = [read_one(edit input)]
  while not (input.is_at_end() or input.is_at("OR") or input.is_at(")")) {
    _ = input.eat("AND")
    parts.push(read_one(edit input))
  }

  if parts.size == 1 { parts.remove(0) } else { :all_of(parts) }
}

fn read_one(edit input: Tokens) -> Query {
  max_depth 16

  if input.eat("NOT") { return :without(read_one(edit input)) }
  if not input.eat("(") { return :term(read_term(edit input)) }
  inner = read_any_of(edit input)
  if not input.eat(")") { fail expected(")") }
  inner
}

fn read_term(edit input: Tokens) -> Term {
  first = read_text(edit input)
  is_heading = input.eat("=")
  if not is_heading and not input.eat(":") {
    return Term(none, read_phrase_or_near(first, edit input, read_text))
  }

  tag = Tag.from_name(first.lower_ascii()) else fail expected("a field's name")
  if tag is :year { return Term(tag, read_years(edit input, is_heading)) }
  text = read_text(edit input)
  Term(
    tag,
    if is_heading { heading_of(text) } else { read_phrase_or_near(text, edit input, read_text) },
  )
}

fn heading_of(text: Str) -> Asked { :heading(Words.of(starred_words(text)) else fail no_word()) }

// `first` has been read. If NEAR follows it, `read_side` reads the other side.
fn read_phrase_or_near(
  first: Str,
  edit input: Tokens,
  read_side: fn(edit Tokens) -> Text fails Rejection,
) -> Asked {
  spelling = spelling_of(first) else fail no_word()
  distance = input.eat_prefixed("NEAR/") else return :phrase(spelling)
  gap = parse_gap(distance) else fail expected("a number of words after NEAR/")
  :near(spelling, spelling_of(read_side(edit input)) else fail no_word(), gap)
}

// Every `*` that's left in the text truncates a word.
fn read_text(edit input: Tokens) -> Text {
  is_keyword = ["AND", "OR", "NOT", "NEAR"].any(keyword => input.is_at(keyword))
  if is_keyword or input.eat_prefixed("NEAR/") is not none {
    fail expected("a word or a phrase, with quotes around AND, OR, NOT or NEAR")
  }

  is_quoted = input.is_at_quoted()
  typed = input.text("a word or a phrase")
  text = without_stray_stars(typed)
  if text != typed and not is_quoted {
    fail expected("a * only directly after a word, and before a space, a comma or the text's end")
  }

  text
}

fn parse_gap(text: Str) -> u16? { u16.of(try text.parse_digits(10)) }

fn no_word() -> Rejection { expected("a letter or a digit to search for") }

// ## Years

// Reads what follows `year:` or `year=`.
fn read_years(edit input: Tokens, is_heading: Bool) -> Asked {
  match read_year_text(edit input) {
    :digits(digits) if is_heading => heading_of(digits)
    :digits(digits) => read_phrase_or_near(digits, edit input, read_digits_after_near)
    :span(span) => {
      if input.eat_prefixed("NEAR/") is not none { fail span_beside_near() }
      :years(Box.of(span))
    }
  }
}

fn read_digits_after_near(edit input: Tokens) -> Text {
  :digits(digits) = read_year_text(edit input) else fail span_beside_near()
  digits
}

fn read_year_text(edit input: Tokens) -> YearText {
  input.value(
    "a year's digits, or a span such as 1876-1883, 1876- or -1883, with the earlier year first",
    parse_year_text,
  )
}

fn span_beside_near() -> Rejection { expected("a year with no hyphen on each side of NEAR") }

// ## Writing

// Writes a query as the server understood it.
pub fn describe(query: Query) -> Text {
  match query {
    :term(term) => describe_term(term)
    :all_of(parts) => parts.map(part => describe_part(part)).join(" AND ")
    :any_of(parts) => parts.map(part => describe_part(part)).join(" OR ")
    :without(part) => "NOT {describe_part(part)}"
  }
}

fn describe_part(part: Query) -> Text {
  if part is :all_of(_) | :any_of(_) { "({describe(part)})" } else { describe(part) }
}

pub fn describe_term(term: Term) -> Text {
  separator = if term.asked is :heading(_) { "=" } else { ":" }
  field = if term.tag is some(tag) { "{tag.name}{separator}" } else { "" }
  match term.asked {
    :heading(words) => "{field}{quoted(words)}"
    :phrase(spelling) => "{field}{quoted(spelling)}"
    :near(first, second, gap) => "{field}{quoted(first)} NEAR/{gap} {quoted(second)}"
    :years(span) => "{field}{span.describe()}"
  }
}

fn quoted(words: [Text]) -> Text { tokens.quote(words.join(" ")) }
