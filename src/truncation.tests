import server/scenarios
import ./scenes { dialogue, members, send, with_dated_books }

with scenarios

test "a truncated word matches itself and any word that begins with it" {
  with_dated_books(() => {
    expect members("FIND adventur*") == [1, 3, 5]
    expect members("FIND adventure*") == [1, 3]
    expect members(`FIND title:"adventur* stor*"`) == [5]
    expect members("FIND title:to* NEAR/1 adventur*") == [1]
    expect members("FIND title:to* NEAR/0 adventur*") == []
    expect members("FIND adv* NEAR/9 adventur*") == []
    expect members("NARROW 1 NOT stor*") == [1]
    expect members("FIND year:188*") == [2, 7]
    dialogue("""
      ann> EXPLAIN 1 3
      * #1 found in books by "adventur*"
      * #1: "adventur*" matches title="Adventure"
      OK record 3 in #1
      """)
  })
}

test "further words may follow a heading only if its last word is truncated" {
  with_dated_books(() => {
    expect members(`FIND title="The Adv*"`) == [1]
    expect members(`FIND author="Mark*"`) == []
    expect members(`FIND author="Twa*, Mark"`) == []
    expect members(`FIND author="Twa*, Markus"`) == [4]
  })
}

test "a truncated text has both readings, except in a heading" {
  with_dated_books(() => {
    expect members("FIND qur'a*") == [6, 7]
    expect send("ann", "EXPLAIN 1 6").lines()[1]
      == `* #1: "qur'a*" matches title="The Qurʼanic world" with apostrophes left out`
    expect members("FIND qura*") == [6]
    expect members(`FIND title="the qur'a*"`) == []
  })
}

test "any other `*` is punctuation, as every one is in a record or in BROWSE" {
  with_dated_books(() => {
    expect members(`FIND "M*A*S*H"`) == [4]
    expect send("ann", "ADD 8 books title=Zebr*") == "OK added 8"
    expect members("FIND title=zebr") == [8]
    expect members("FIND zebra*") == []
    expect send("ann", "BROWSE title zebr*") == "* 1 \"Zebr*\"\nOK 1 heading"
  })
}
