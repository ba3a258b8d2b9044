// Splits a line into words, quoted texts and symbols, and hands them to a parser in order.
import scan
import unicode
import ./rejection { Rejection }

const symbols = ascii_set("():=")
const blanks = ascii_set(" \t")
const word_ends = ascii_set("():= \t\"")
const quote_or_backslash = ascii_set("\"\\")

type Token = word(Text) | quoted(Text) | symbol(Text)

pub type Tokens { rest: Deque<Token> }

pub fn Tokens.new(line: Str) -> Tokens {
  var input = scan.new(line), rest = Deque<Token>()
  loop {
    input.skip_while(blanks)
    byte = input.peek_byte() else return Tokens { rest }
    if input.eat("\"") {
      rest.push_back(:quoted(plain_text(read_quoted(edit input))))
    } else if symbols.has(byte) {
      rest.push_back(:symbol("{Char(byte)}"))
      _ = input.next()
    } else {
      rest.push_back(:word(unquoted_text(input.eat_until_one_of(word_ends))))
    }
  }
}

// Reads up to and including the closing quote.
fn read_quoted(edit input: scan.Scanner) -> Text {
  var text = ""
  loop {
    text.add(input.eat_until_one_of(quote_or_backslash))
    if input.eat("\"") { return text }
    if input.eat(`\"`) {
      text.add("\"")
    } else if input.eat(`\\`) {
      text.add("\\")
    } else {
      fail Rejection(:syntax, `a quoted text must end, and only \" and \\ are escapes in it`)
    }
  }
}

// A pasted quote looks as if it held words together, so ignoring it would make another command.
fn unquoted_text(text: Str) -> Text {
  if text.chars.any(char => char is '“' | '”' | '„' | '«' | '»') {
    fail Rejection(:syntax, `use straight quotes ("), not curly or angled ones`)
  }

  plain_text(text)
}

// Text from one client is shown to others, so it must not break a line or control a terminal.
fn plain_text(text: Str) -> Text {
  for char in text.chars {
    if unicode.category(char) is :control | :line_separator | :paragraph_separator {
      fail Rejection(:syntax, "control characters aren't allowed")
    }
  }

  text
}

// Writes a text as a client would have to.
pub fn quote(text: Str) -> Text { "\"" + text.replace(`\`, `\\`).replace(`"`, `\"`) + "\"" }

pub fn Tokens.is_at_end(self) -> Bool { @rest.is_empty() }

// Whether the next token is this symbol, or this keyword in any case and without quotes.
pub fn Tokens.is_at(self, expected: Str) -> Bool {
  @rest.first() is some(:word(text) | :symbol(text)) and text.equals_no_case_ascii(expected)
}

pub fn Tokens.is_at_quoted(self) -> Bool { @rest.first() is some(:quoted(_)) }

// Takes the next token if it's this symbol or keyword.
pub fn Tokens.eat(edit self, expected: Str) -> Bool {
  is_there = @is_at(expected)
  if is_there { _ = @rest.pop_front() }
  is_there
}

// Takes the next token if it's a word that begins with this keyword, and returns the rest of it.
pub fn Tokens.eat_prefixed(edit self, keyword: Str) -> Text? {
  :word(word) = try @rest.first() else return none
  rest: Text = try word.upper_ascii().strip_prefix(keyword)
  _ = @rest.pop_front()
  rest
}

// Takes a word or a quoted text. `what` describes it to a client that left it out.
pub fn Tokens.text(edit self, what: Str) -> Text {
  some(:word(text) | :quoted(text)) = @rest.pop_front() else fail expected(what)
  text
}

// Takes a word or a quoted text, and returns what `parse` makes of it.
pub fn Tokens.value<T: Owned>(edit self, what: Str, parse: fn(Str) -> T?) -> T {
  parse(@text(what)) else fail expected(what)
}

pub fn expected(what: Str) -> Rejection { Rejection(:syntax, "expected {what}") }
