import server/scenarios
import ./samples { titled }
import ./scenes { dialogue, members, run_all, send, sign_in, with_books, with_server }
import ./words { key_of }

test "a record can be read as it was in any earlier catalog" {
  var catalog = Catalog()
  catalog.add(2, titled("other"))
  catalog.add(1, titled("first"))
  catalog.replace(1, titled("second"))
  catalog.replace(2, titled("another"))
  catalog.withdraw(1)
  catalog.replace(1, titled("third"))

  seen = List.filled_by(7, version => match catalog.as_of(1, version) {
    none => "absent"
    some(entry) if entry.is_withdrawn() => "withdrawn"
    some(entry) => "{entry.record.fields[0].text}"
  })

  expect seen == ["absent", "absent", "first", "second", "second", "withdrawn", "third"]
}

// Whether the rules allow this edit of a catalog whose one record has been replaced once.
fn is_allowed(make_edit: fn(edit Catalog) fails Rejection) -> Bool {
  var before = Catalog()
  before.add(1, titled("first"))
  before.replace(1, titled("second"))

  var after = copy before, tx = saved_state.fake_tx("", Moment.epoch())
  make_edit(edit after)
  rules(before, after, edit tx)
  tx.broken_rule is none
}

test "the rules refuse a change that loses a text" {
  expect is_allowed(catalog => catalog.withdraw(1))
  expect not is_allowed(catalog => catalog.entries.remove(1))
  expect not is_allowed(catalog => catalog.superseded.remove((1, 1)))
  expect not is_allowed(catalog => {
    _ = catalog.entries.update(1, entry => { entry.record = titled("third") })
  })
}

test "a withdrawn record is marked in every format, and can be brought back" with scenarios {
  with_server(() => {
    sign_in("ann")
    dialogue("""
      ann> REPLACE 1 books title=Emma
      ERR missing there is no record 1
      ann> ADD 1 books title=Emma
      OK added 1
      ann> WITHDRAW 1
      OK withdrew 1
      ann> FORMAT brief
      OK brief
      ann> GET 1
      * 1 (withdrawn) - / Emma / -
      OK record 1
      ann> FORMAT json
      OK json
      ann> GET 1
      * \{"id":1,"withdrawn":true,"collection":"books","fields":[\{"tag":"title","text":"Emma"}]}
      OK record 1
      ann> FORMAT tagged
      OK tagged
      ann> GET 1
      * 1 (withdrawn) books title="Emma"
      OK record 1
      ann> REPLACE 1 rare title=Emma year=1815
      OK replaced 1
      ann> GET 1
      * 1 rare title="Emma" year="1815"
      OK record 1
      """)
  })
}

test "a collection can be selected while it has records" with scenarios {
  with_server(() => {
    sign_in("ann")
    dialogue("""
      ann> COLLECTIONS
      OK 0 collections
      ann> ADD 1 maps title=Kent
      OK added 1
      ann> ADD 2 books title=Emma
      OK added 2
      ann> ADD 3 books title=Persuasion
      OK added 3
      ann> COLLECTIONS
      * books 2 records
      * maps 1 record
      OK 2 collections
      ann> SELECT maps books Maps
      OK 3 records
      ann> WITHDRAW 1
      OK withdrew 1
      ann> SELECT books maps
      ERR missing there is no collection maps
      """)
  })
}

test "a collection stays selected after its last record is withdrawn" with scenarios {
  with_books([`1 books title="Moby Dick"`], () => dialogue("""
    ann> WITHDRAW 1
    OK withdrew 1
    ann> WITHDRAW 1
    OK withdrew 1
    ann> FIND moby
    OK #1 0 records
    ann> BROWSE title
    OK 0 headings
    ann> SELECT books
    ERR missing there is no collection books
    ann> ADD 2 books title="Moby Dick"
    OK added 2
    ann> FIND moby NEAR/65535 dick
    OK #2 1 record
    ann> FIND moby NEAR/65536 dick
    ERR syntax expected a number of words after NEAR/
    """))
}

const too_long_to_file = "ERR limit once spelled out, a heading or a word may have 8192 bytes, "
  + "less up to 100 for its record's number, collection and field"

test "a text that's too long once it's spelled out is refused with that limit" with scenarios {
  with_server(() => {
    sign_in("ann")
    expect send("ann", "ADD 1 books title={"ﷺ".repeat(each(500, 1333))}") == too_long_to_file
    expect send("ann", "PROPOSE {"ﷺ".repeat(20)} x")
      == "ERR syntax expected a name of up to 500 bytes once it's spelled out"
  })
}

// Returns a text that has `size` bytes once it's spelled out.
fn spelled_out_to(size: Int, ligature: Str) -> Text {
  each_size = key_of(ligature).size
  ligature.repeat(size / each_size) + "a".repeat(size % each_size)
}

test "in any field of any record, the limit that a refusal gives is the real one" with scenarios {
  // The first is four words, and the second joins its neighbors in one.
  ligature = each("ﷺ", "ﷲ")
  (id, collection) = each((1, "b"), (Int.max_value(), "b".repeat(64)))
  (fits, too_long) = (spelled_out_to(8_192 - 100, ligature), spelled_out_to(8_192 + 1, ligature))
  with_server(() => {
    sign_in("ann")
    expect send("ann", "ADD {id} {collection} title={too_long}") == too_long_to_file
    run_all(["ADD {id} {collection} title=x", "SELECT {collection}"])
    for tag in Tag.all.filter(tag => tag != :year) {
      run_all(["REPLACE {id} {collection} {tag.name}={fits}"])
      expect members("FIND {tag.name}={fits}") == [id]

      // A note has no heading, so only its words count.
      is_stored = tag == :note and ligature == "ﷺ"
      expect send("ann", "REPLACE {id} {collection} {tag.name}={too_long}")
        == if is_stored { "OK replaced {id}" } else { too_long_to_file }
      expect members("FIND {tag.name}={if is_stored { too_long } else { fits }}") == [id]
    }
  })
}
