import server/scenarios
import ./members { Members }
import ./readings { Spelling }
import ./record { Record, Tag }
import ./samples { book_with, titled }
import ./scenes { approve, dialogue, run_all, send, with_duplicates, with_library }

test "an explanation follows the record's own route, even through dropped sets" with scenarios {
  with_library(() => {
    approve("Clemens, Samuel", "Twain, Mark")
    run_all([
      "SELECT books",
      `FIND author="Twain, Mark" (huckleberry OR tom NEAR/0 sawyer)`,
      "FIND whale",
      "COMBINE 1 OR 2",
      "NARROW 3 NOT year:1884",
      "SORT 4 -year",
      "COMBINE 5 NOT 2",
      "DROP 1",
    ])

    dialogue("""
      ann> EXPLAIN 6 2
      * #6 combined as #5 NOT #2
      * #6: it isn't in #2
      * #5 sorted from #4 by -year
      * #4 narrowed from #3 by NOT year:"1884"
      * #4: it doesn't match year:"1884"
      * #3 combined as #1 OR #2
      * #3: it isn't in #2
      * #1 found in books by author="twain mark" AND ("huckleberry" OR "tom" NEAR/0 "sawyer")
      * #1: author="twain mark" matches author="Clemens, Samuel" through a cross-reference
      * #1: "tom" NEAR/0 "sawyer" matches title="The Adventures of Tom Sawyer"
      OK record 2 in #6
      ann> EXPLAIN 6 4
      ERR missing record 4 isn't in #6
      """)
  })
}

test "an explanation quotes the record and the names as the search saw them" with scenarios {
  with_library(() => {
    approve("Clemens, Samuel", "Twain, Mark")
    run_all([
      "SELECT books",
      `FIND author="Clemens, Samuel"`,
      `REPLACE 1 maps author="Smith, Jo" title=Rivers`,
      "NARROW 1 rivers",
      `RETRACT "Clemens, Samuel" "Twain, Mark"`,
    ])

    dialogue("""
      ann> EXPLAIN 2 1
      * #2 narrowed from #1 by "rivers"
      * #2: "rivers" matches title="Rivers"
      * #1 found in books by author="clemens samuel"
      * #1: author="clemens samuel" matches author="Twain, Mark" through a cross-reference
      * #1: the record has changed since then
      OK record 1 in #2
      """)
  })
}

test "a merged member is explained by the record that it stood for at each step" with scenarios {
  later = each("REPLACE 3 books title=x", "REPLACE 2 books title=x", "WITHDRAW 1", "MERGE 1 4")
  with_duplicates(() => {
    run_all(["SELECT gifts", "FIND ruffing", "MERGE 3 2", "MERGE 2 1", "NARROW 1 roughing"])
    narrowed = """
      * #2 narrowed from #1 by "roughing"
      * #2: "roughing" matches title="Roughing It"
      """
    found = """
      * #1 found in gifts by "ruffing"
      * #1: "ruffing" matches title="Ruffing It"
      * #1: the record has changed since then
      OK record 3 in #2
      """
    expect send("ann", "EXPLAIN 2 3") == "{narrowed}\n{found}"
    expect send("ann", "EXPLAIN 2 1") == "ERR missing record 1 isn't in #2"

    run_all([later])
    expect send("ann", "EXPLAIN 2 3")
      == "{narrowed}\n* #2: the record has changed since then\n{found}"
  })
}

test "a set that was reached by many routes is explained once" with scenarios {
  with_library(() => {
    run_all(["SELECT books", "FIND whale"])
    for last in 1..=50 { run_all(["COMBINE {last} OR {last}"]) }
    expect send("ann", "EXPLAIN 51 4").lines().size == 53
  })
}

// ## Sets that an earlier build saved

// Returns EXPLAIN's reasons for a record that was found by `wanted` NOT `unwanted`. The terms are
// given as they were saved, since this build would make others.
fn reasons_as_saved(record: Record, wanted: Term, unwanted: Term? = none) -> List<Text> {
  var catalog = Catalog(), sets = Sets(), query = Query.term(wanted)
  catalog.add(1, record)
  if unwanted is some(term) { query = :all_of([query, :without(:term(term))]) }
  number = sets.add(:search(["books"], query, 1), Members.of([1]))
  copy explain(catalog, sets, number, 1)[1..]
}

// Returns a phrase as the builds with the third folding saved it.
fn with_signs_apart(tag: Tag?, phrase: Spelling) -> Term {
  Term { ..Term(tag, :phrase(phrase)), folding: :signs_apart }
}

test "a set that an earlier build saved is explained by the words that its search saw" {
  tied = "T\u{fe20}S\u{fe21}ar"

  // That build saved no folding, and took these for different words.
  terms = ["t\u{fe20}s\u{fe21}ar", "tsar"].map(word => {
    Term { tag: none, asked: :phrase([word]), sought: [:phrase([word])] }
  })

  expect reasons_as_saved(titled(tied), terms[0], terms[1])
    == ["#1: \"t\u{fe20}s\u{fe21}ar\" matches title=\"{tied}\"", "#1: it doesn't match \"tsar\""]
}

test "a set that an earlier build saved keeps the meaning that its `*` had then" {
  term = Term {
    tag: none,
    asked: :phrase(["Мои'\u{306}", "дом*"]),
    sought: [:phrase(["мои", "дом"]), :phrase(["мой", "дом"])],
    folding: :signs_apart,
  }

  expect reasons_as_saved(titled("Мой дом"), term)
    == ["#1: \"Мои'\u{306} дом*\" matches title=\"Мой дом\" with apostrophes left out"]
}

test "a set that an earlier build saved is explained, even if its search is now refused" {
  // This was FIND year:>1876 NOT year:1872—1904.
  wanted = with_signs_apart(:year, ["1876"])
  unwanted = with_signs_apart(:year, ["1872", "1904"])
  expect reasons_as_saved(book_with(:year, "1876"), wanted, unwanted)
    == [`#1: year:"1876" matches year="1876"`, `#1: it doesn't match year:"1872 1904"`]
}

test "a set that an earlier build saved keeps its thorn and its jamo apart" {
  (text, word, other) =
    each(("Þór", "þor", "thor"), ("\u{1100}\u{301}\u{1161}", "\u{1100}\u{1161}", "\u{ac00}"))
  (wanted, unwanted) = (with_signs_apart(none, [word]), with_signs_apart(none, [other]))
  expect reasons_as_saved(titled(text), wanted, unwanted)
    == ["#1: \"{word}\" matches title=\"{text}\"", "#1: it doesn't match \"{other}\""]
}
