import server/scenarios { power_loss, start }
import ./scenes { approve, dialogue, listed, members, run_all, send, sign_in, with_dated_books }

with scenarios

test "a truncated word matches itself and any word that begins with it" {
  with_dated_books(() => {
    expect members("FIND adventur*") == [1, 3, 5]
    expect members("FIND adventure*") == [1, 3]
    expect members(`FIND title:"adventur* stor*"`) == [5]
    expect members("FIND title:to* NEAR/1 adventur*") == [1]
    expect members("FIND title:to* NEAR/0 adventur*") == []
    expect members("FIND adv* NEAR/9 adventur*") == []
    expect members("NARROW 1 NOT stor*") == [1]
    expect members("FIND year:188*") == [2, 7]
    dialogue("""
      ann> EXPLAIN 1 3
      * #1 found in books by "adventur*"
      * #1: "adventur*" matches title="Adventure"
      OK record 3 in #1
      """)
  })
}

test "further words may follow a heading only if its last word is truncated" {
  with_dated_books(() => {
    expect members(`FIND title="The Adv*"`) == [1]
    expect members(`FIND author="Mark*"`) == []
    expect members(`FIND author="Twa*, Mark"`) == []
    expect members(`FIND author="Twa*, Markus"`) == [4]
  })
}

test "a truncated text has both readings, except in a heading" {
  with_dated_books(() => {
    expect members("FIND qur'a*") == [6, 7]
    expect send("ann", "EXPLAIN 1 6").lines()[1]
      == `* #1: "qur'a*" matches title="The Qurʼanic world" with apostrophes left out`
    expect members("FIND qura*") == [6]
    expect members(`FIND title="the qur'a*"`) == []
  })
}

test "any other `*` is punctuation, as every one is in a record or in BROWSE" {
  with_dated_books(() => {
    expect members(`FIND "M*A*S*H"`) == [4]
    expect send("ann", "ADD 8 books title=Zebr*") == "OK added 8"
    expect members("FIND title=zebr") == [8]
    expect members("FIND zebra*") == []
    expect send("ann", "BROWSE title zebr*") == "* 1 \"Zebr*\"\nOK 1 heading"
  })
}

test "a truncated text leads to each name that has a form which it matches to the end" {
  with_dated_books(() => {
    expect members(`FIND author="Clem*, Sam*"`) == [1, 2, 3]
    expect members(`FIND author:"Twain, Mark*"`) == [1, 4]
    expect members(`FIND author:"Mun*, H. H."`) == [5, 6]
    expect members("FIND author:munr*") == [6]
    expect members(`FIND author="Twain*" year:1880-1880`) == [2]
    expect members(`NARROW 1 NOT author="Snod*"`) == []
  })
}

test "a stem doesn't follow a proposal, or any cross-reference in a title" {
  with_dated_books(() => {
    run_all([`PROPOSE "Šakić, Ana" "Twain, Markus"`])
    expect members(`FIND author="sak*"`) == [5, 6, 7]
    expect members("FIND author:sak*") == [5, 6, 7]
    expect send("ann", "EXPLAIN 2 6").lines()[1]
      == `* #2: author:"sak*" matches author="Munro, H. H." through a cross-reference`
    expect send("ann", `ADD 8 books title="Munro, H. H."`) == "OK added 8"
    expect members("FIND title:sak*") == []
  })
}

test "a name is sought as if it were typed in full, and a `*` in its forms is punctuation" {
  with_dated_books(() => {
    run_all([
      `ADD 8 books author="Munro, H. H., Mrs"`,
      "ADD 9 books author=OHara",
      "ADD 10 books author=OHaras",
    ])
    approve("O'Hara*", "Saki")
    approve("OHara", "Twain, Markus")
    expect members("FIND author=saki*") == [5, 6, 7]
    expect members("FIND author:saki*") == [5, 6, 7, 8, 9]
  })
}

test "each side of a NEAR is followed by its own rule" {
  with_dated_books(() => {
    expect send("ann", `ADD 8 books subject="Munro, H. H. -- Humor -- OBrien"`) == "OK added 8"
    for query in ["sak* NEAR/0 humor", "hum* NEAR/0 saki", "sak* NEAR/1 o'brien"] {
      expect members("FIND {query}") == [8]
    }

    expect members("FIND sak* NEAR/9 mun*") == []
    approve("O Brien", "Myles")
    expect members("FIND sak* NEAR/1 o'brien") == []
  })
}

test "a set that a stem made keeps its members and its explanations" {
  with_dated_books(() => {
    explanation = """
      * #1 found in books by author="twain mark*"
      * #1: author="twain mark*" matches author="Clemens, Samuel Langhorne, 1835-1910" through a cross-reference
      OK record 2 in #1
      """
    expect members(`FIND author="Twain, Mark*"`) == [1, 2, 3, 4]
    expect send("ann", "SAVE 1 twain") == "OK saved twain"
    expect send("ann", "EXPLAIN 1 2") == explanation

    retraction = `RETRACT "Clemens, Samuel Langhorne, 1835-1910" "Twain, Mark, 1835-1910"`
    run_all([retraction])
    expect send("ann", `ADD 8 books author="Twain, Mark"`) == "OK added 8"
    expect members(`FIND author="Twain, Mark*"`) == [1, 3, 4, 8]

    power_loss()
    start([])
    sign_in("later", "ann")
    expect send("later", "RECALL twain") == "OK #1 4 records"
    expect listed("later", "1") == [1, 2, 3, 4]
    expect send("later", "EXPLAIN 1 2") == explanation
  })
}
