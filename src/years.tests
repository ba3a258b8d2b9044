import server/scenarios
import ./query_text { parsed }
import ./rejection { Rejection }
import ./samples { every_text }
import ./scenes { dialogue, members, run_all, send, with_books, with_dated_books }

fn rewritten(text: Str) -> Text? { parse_span(text)?.describe() }

test rewritten {
  "1876-1883"  => "1876-1883"
  "1880-1880"  => "1880-1880"
  "0000-"      => "0000-"
  "-0999"      => "-0999"
  "1876–1883"  => "1876-1883"
  "1876–"      => "1876-"
  "–1883"      => "-1883"
  "1883–1876"  => none
  "1876–-1883" => none
  "1883-1876"  => none
  "1876-83"    => none
  "1876-18830" => none
  "187*-"      => none
  "+876-"      => none
  "1876 -"     => none
  "1876--1883" => none
  "-1876-"     => none
  "-"          => none
}

test "a span includes its ends, and needs one year field inside it" with scenarios {
  with_dated_books(() => {
    // Record 3 has a year on each side of this span.
    expect members("FIND year:1876-1883") == [1, 2, 7]
    expect members(`FIND year="1904-"`) == [3, 4, 5]
    expect members("FIND year:-1876") == [1, 3]
    expect members("FIND NOT year:0000-") == [6]
    expect members("NARROW 1 year=1880-1880 OR sawyer") == [1, 2]
    expect members("FIND year:1835-1835") == []
  })
}

test "an en dash counts as a hyphen in a year, and no other dash does" with scenarios {
  with_dated_books(() => {
    expect members("FIND year:1876–1883") == [1, 2, 7]
    expect members(`NARROW 1 year="–1880"`) == [1, 2]
    dialogue("""
      ann> SETS
      * #1 3 records found in books by year:1876-1883
      * #2 2 records narrowed from #1 by year:-1880
      OK 2 sets
      """)
    expect members("FIND author:1835–1910") == [1, 2]
    expect send("ann", "FIND year:1876\u{2014}1883").starts_with("ERR syntax")
  })
}

test "in any other field, or with none, a pair of years is a phrase" with scenarios {
  with_dated_books(() => {
    for field in ["", "author:"] { expect members("FIND {field}1835-1910") == [1, 2] }
    expect members("FIND 1876-1883") == []
  })
}

test "a span is written with a colon, and a bad one makes no set" with scenarios {
  with_dated_books(() => {
    for query in [
      "year:1883-1876",
      "year:1876-83",
      "year:1876-1883 NEAR/1 1880",
      "year=1876-1883 NEAR/1 1880",
      "year:1880 NEAR/1 1876-1883",
      `year:1880 NEAR/1 "a-b"`,
      "year:1876–83",
      "year:1876–1883 NEAR/1 1880",
      "year:1880 NEAR/1 1876–1883",
    ] {
      expect send("ann", "FIND {query}").starts_with("ERR syntax")
    }

    dialogue("""
      ann> FIND year="1904-"
      OK #1 3 records
      ann> EXPLAIN 1 3
      * #1 found in books by year:1904-
      * #1: year:1904- matches year="1946"
      OK record 3 in #1
      """)
  })
}

const how_to_write_a_span = "expected a year's digits, or a span such as 1876-1883, 1876- or -1883, with the earlier year first"

test "a miswritten span is refused" with scenarios {
  books = ["1 books year=1872", "2 books year=1876", `3 books year=1904 note="1872—1904"`]
  with_books(books, () => {
    expect members("FIND year:1872–1904") == [1, 2, 3]
    with_dashes = ["\u{2014}", "\u{2011}", "\u{2212}"].map(dash => "year:1872{dash}1904")
    for query in with_dashes + ["year:>1876", `year="c1876"`, "year:1872—"] {
      for command in ["FIND", "NARROW 1"] {
        expect send("ann", "{command} {query}") == "ERR syntax {how_to_write_a_span}"
      }
    }

    expect members("FIND year:1876") == [2]
    expect members("FIND year:187*") == [1, 2]
    expect members("FIND note:1872—1904") == [3]
  })
}

test "a space ends a span, and digits are a word like any other" with scenarios {
  with_books(["1 books year=1872", "2 books year=1876", "3 books year=1904"], () => {
    expect members("FIND year:1872- 1904") == [3]
    expect members("FIND year=187*") == [1, 2]
    run_all(["FIND year:187", "FIND year:18760"])
    dialogue("""
      ann> SETS
      * #1 1 record found in books by year:1872- AND "1904"
      * #2 2 records found in books by year="187*"
      * #3 0 records found in books by year:"187"
      * #4 0 records found in books by year:"18760"
      OK 4 sets
      """)
  })
}

// Writes a text's digits as 9 and its en dashes as hyphens.
fn shape_of(text: Str) -> Text {
  text.char_list()
    .map(char => Text(if char is '0'..='9' { "9" } else if char is '–' { "-" } else { "{char}" }))
    .join("")
}

test "any short text in a year's place is digits, a stem or a span, or is told how a span is written" {
  pieces: List<Text> = ["1876", "5", "-", "–", "—", "*", ",", ">", "c", "'", "１", "\u{301}", " "]
  texts = [0, 1, 2, 3].flat_map(count => every_text(pieces, count))
  (before, may_span) = each(("year:", true), ("Year=", true), ("year:1876 NEAR/1 ", false))
  for text in texts + ["AND", "near/1"] {
    digits = shape_of(text).trim_suffix("*")
    is_plain = not digits.is_empty() and digits.replace("9", "").is_empty()
    is_span = ["9999-9999", "9999-", "-9999"].has(shape_of(text))
    for quote in ["\"", ""] {
      if quote == "" and text.has(' ') { continue }  // That's more than one text.
      query = "{before}{quote}{text}{quote}"
      if is_plain or (is_span and may_span) {
        expect parsed(query) succeeds
      } else if is_span {
        expect parsed(query) fails Rejection { code: :syntax, .. }
      } else {
        expect parsed(query) fails Rejection { code: :syntax, detail: how_to_write_a_span }
      }
    }
  }
}
