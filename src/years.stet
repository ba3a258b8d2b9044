// What a query may seek in a year: digits, or a span such as 1876-1883, 1876- or -1883.
import ./record { Year }
import ./words { WordRange }

// It includes both its ends, and one that's none is open.
pub data Span { first: Year?, last: Year? }

// A span that's pasted from a bibliography has an en dash, which counts as a hyphen.
fn with_hyphens(text: Str) -> Text { text.replace("\u{2013}", "-") }

// Returns none unless the text is a span that has an end, and doesn't run backward.
fn parse_span(text: Str) -> Span? {
  match with_hyphens(text).cut('-') {
    (_, none) => none
    ("", some(last)) => Span { first: none, last: try Year.of(last) }
    (first, some("")) => Span { first: try Year.of(first), last: none }
    (first, some(last)) if first > last => none
    (first, some(last)) => Span { first: try Year.of(first), last: try Year.of(last) }
  }
}

pub type YearText = digits(Text) | span(Span)  // The digits may have a closing `*`.

// This takes the text as it was typed, since ignoring its punctuation would give other years.
pub fn parse_year_text(text: Str) -> YearText? {
  digits = text.trim_suffix("*")
  if not digits.is_empty() and digits.bytes.all(byte => byte.is_digit()) { return :digits(text) }
  :span(try parse_span(text))
}

pub fn Span.describe(self) -> Text { "{@first else ""}-{@last else ""}" }

// A year field is one word, so these are the words that the span matches.
pub fn Span.words(self) -> WordRange { :between(@first else "0000", @last else "9999") }
