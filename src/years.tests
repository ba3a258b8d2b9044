import server/scenarios
import ./scenes { dialogue, members, run_all, send, sign_in, with_dated_books, with_server }

fn rewritten(text: Str) -> Text? { parse_span(text)?.describe() }

test rewritten {
  "1876-1883"  => "1876-1883"
  "1880-1880"  => "1880-1880"
  "0000-"      => "0000-"
  "-0999"      => "-0999"
  "1876–1883"  => "1876-1883"
  "1876–"      => "1876-"
  "–1883"      => "-1883"
  "1883–1876"  => none
  "1876–-1883" => none
  "1883-1876"  => none
  "1876-83"    => none
  "1876-18830" => none
  "187*-"      => none
  "+876-"      => none
  "1876 -"     => none
  "1876--1883" => none
  "-1876-"     => none
  "-"          => none
}

test "a span includes its ends, and needs one year field inside it" with scenarios {
  with_dated_books(() => {
    // Record 3 has a year on each side of this span.
    expect members("FIND year:1876-1883") == [1, 2, 7]
    expect members(`FIND year="1904-"`) == [3, 4, 5]
    expect members("FIND year:-1876") == [1, 3]
    expect members("FIND NOT year:0000-") == [6]
    expect members("NARROW 1 year=1880-1880 OR sawyer") == [1, 2]
    expect members("FIND year:1835-1835") == []
  })
}

test "an en dash counts as a hyphen in a year, and no other dash does" with scenarios {
  with_dated_books(() => {
    expect members("FIND year:1876–1883") == [1, 2, 7]
    expect members(`NARROW 1 year="–1880"`) == [1, 2]
    dialogue("""
      ann> SETS
      * #1 3 records found in books by year:1876-1883
      * #2 2 records narrowed from #1 by year:-1880
      OK 2 sets
      """)
    expect members("FIND author:1835–1910") == [1, 2]
    expect members("FIND year:1876\u{2014}1883") == []
  })
}

test "in any other field, or with none, a pair of years is a phrase" with scenarios {
  with_dated_books(() => {
    for field in ["", "author:"] { expect members("FIND {field}1835-1910") == [1, 2] }
    expect members("FIND 1876-1883") == []
  })
}

test "a span is written with a colon, and a bad one makes no set" with scenarios {
  with_dated_books(() => {
    for query in [
      "year:1883-1876",
      "year:1876-83",
      "year:1876-1883 NEAR/1 1880",
      "year=1876-1883 NEAR/1 1880",
      "year:1880 NEAR/1 1876-1883",
      `year:1880 NEAR/1 "a-b"`,
      "year:1876–83",
      "year:1876–1883 NEAR/1 1880",
      "year:1880 NEAR/1 1876–1883",
    ] {
      expect send("ann", "FIND {query}").starts_with("ERR syntax")
    }

    dialogue("""
      ann> FIND year="1904-"
      OK #1 3 records
      ann> EXPLAIN 1 3
      * #1 found in books by year:1904-
      * #1: year:1904- matches year="1946"
      OK record 3 in #1
      """)
  })
}

const how_to_write_a_span = "expected a year's digits, or a span such as 1876-1883, 1876- or -1883, with the earlier year first"

test "a miswritten span is refused" with scenarios {
  with_server(() => {
    sign_in("ann")
    run_all([
      "ADD 1 books year=1872",
      "ADD 2 books year=1876",
      `ADD 3 books year=1904 note="1872—1904"`,
      "SELECT books",
    ])
    expect members("FIND year:1872–1904") == [1, 2, 3]
    with_dashes = ["\u{2014}", "\u{2011}", "\u{2212}"].map(dash => "year:1872{dash}1904")
    for query in with_dashes + ["year:>1876", `year="c1876"`, "year:1872—"] {
      for command in ["FIND", "NARROW 1"] {
        expect send("ann", "{command} {query}") == "ERR syntax {how_to_write_a_span}"
      }
    }

    expect members("FIND year:1876") == [2]
    expect members("FIND year:187*") == [1, 2]
    expect members("FIND note:1872—1904") == [3]
  })
}
