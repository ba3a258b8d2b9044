import server/scenarios { power_loss, start }
import ./samples { titled }
import ./scenes { dialogue, members, run_all, send, sign_in, with_duplicates, with_server }

test "a record can be read as it was in any earlier catalog" {
  var catalog = Catalog()
  catalog.add(2, titled("other"))
  catalog.add(1, titled("first"))
  catalog.replace(1, titled("second"))
  catalog.replace(2, titled("another"))
  catalog.withdraw(1)
  catalog.replace(1, titled("third"))

  seen = List.filled_by(7, version => match catalog.as_of(1, version) {
    none => "absent"
    some(entry) if entry.is_withdrawn => "withdrawn"
    some(entry) => "{entry.record.fields[0].text}"
  })

  expect seen == ["absent", "absent", "first", "second", "second", "withdrawn", "third"]
}

// Whether the rules allow this edit of a catalog whose one record has been replaced once.
fn is_allowed(make_edit: fn(edit Catalog) fails Rejection) -> Bool {
  var before = Catalog()
  before.add(1, titled("first"))
  before.replace(1, titled("second"))

  var after = copy before, tx = saved_state.fake_tx("", Moment.epoch())
  make_edit(edit after)
  rules(before, after, edit tx)
  tx.broken_rule is none
}

test "the rules refuse a change that loses a text" {
  expect is_allowed(catalog => catalog.withdraw(1))
  expect not is_allowed(catalog => catalog.entries.remove(1))
  expect not is_allowed(catalog => catalog.superseded.remove((1, 1)))
  expect not is_allowed(catalog => {
    _ = catalog.entries.update(1, entry => { entry.record = titled("third") })
  })
}

test "a withdrawn record is marked in every format, and can be brought back" with scenarios {
  with_server(() => {
    sign_in("ann")
    dialogue("""
      ann> REPLACE 1 books title=Emma
      ERR missing there is no record 1
      ann> ADD 1 books title=Emma
      OK added 1
      ann> WITHDRAW 1
      OK withdrew 1
      ann> FORMAT brief
      OK brief
      ann> GET 1
      * 1 (withdrawn) - / Emma / -
      OK record 1
      ann> FORMAT json
      OK json
      ann> GET 1
      * \{"id":1,"withdrawn":true,"collection":"books","fields":[\{"tag":"title","text":"Emma"}]}
      OK record 1
      ann> FORMAT tagged
      OK tagged
      ann> GET 1
      * 1 (withdrawn) books title="Emma"
      OK record 1
      ann> REPLACE 1 rare title=Emma year=1815
      OK replaced 1
      ann> GET 1
      * 1 rare title="Emma" year="1815"
      OK record 1
      """)
  })
}

test "a collection can be selected while it has records" with scenarios {
  with_server(() => {
    sign_in("ann")
    dialogue("""
      ann> COLLECTIONS
      OK 0 collections
      ann> ADD 1 maps title=Kent
      OK added 1
      ann> ADD 2 books title=Emma
      OK added 2
      ann> ADD 3 books title=Persuasion
      OK added 3
      ann> COLLECTIONS
      * books 2 records
      * maps 1 record
      OK 2 collections
      ann> SELECT maps books Maps
      OK 3 records
      ann> WITHDRAW 1
      OK withdrew 1
      ann> SELECT books maps
      ERR missing there is no collection maps
      """)
  })
}

test "a merged number leads to the last record kept, and the duplicate leaves searches"
    with scenarios {
  with_duplicates(() => {
    dialogue("""
      ann> MERGE 3 2
      OK merged 3 into 2
      ann> GET 3
      * 2 Twain, M. / Roughing it / 1872
      OK record 2 replaces 3
      ann> COLLECTIONS
      * books 3 records
      OK 1 collection
      ann> MERGE 2 1
      OK merged 2 into 1
      ann> GET 3
      * 1 Twain, Mark / Roughing It / 1872
      OK record 1 replaces 3
      ann> GET 1
      * 1 Twain, Mark / Roughing It / 1872
      OK record 1
      ann> BROWSE author
      * 1 "Saki"
      * 1 "Twain, Mark"
      OK 2 headings
      """)
    expect members("FIND roughing") == [1]
    expect members(`FIND author="Twain, M."`) == []

    for format in ["tagged", "json"] {
      expect send("ann", "FORMAT {format}") == "OK {format}"
      expect send("ann", "GET 3") == send("ann", "GET 1") + " replaces 3"
    }
  })
}

test "a merge that doesn't fit is refused, and changes nothing" with scenarios {
  with_duplicates(() => {
    run_all(["MERGE 3 2", "MERGE 2 1"])
    before = List.filled_by(5, at => send("ann", "GET {at + 1}"))
    dialogue("""
      ann> MERGE 1 1
      ERR conflict those are the same record
      ann> MERGE 1 3
      ERR conflict record 3 has been merged into 2
      ann> MERGE 2 1
      ERR conflict record 2 has been merged into 1
      ann> MERGE 4 5
      ERR conflict record 5 is withdrawn
      ann> WITHDRAW 2
      ERR conflict record 2 has been merged into 1
      ann> MERGE 9 1
      ERR missing there is no record 9
      ann> MERGE 2 9
      ERR missing there is no record 9
      ann> MERGE 9 9
      ERR missing there is no record 9
      ann> MERGE 5
      ERR syntax expected a record number
      ann> ADD 2 books title=x
      ERR exists there is already a record 2
      visitor> MERGE 5 4
      ERR denied sign in with LOGIN first
      """)
    expect List.filled_by(5, at => send("ann", "GET {at + 1}")) == before
  })
}

test "a merged number follows what happens to the kept record" with scenarios {
  with_duplicates(() => {
    run_all(["MERGE 3 2", "MERGE 2 1"])
    sign_in("bo")
    dialogue("""
      bo> MERGE 5 4
      OK merged 5 into 4
      ann> REPLACE 4 books author="Saki" title="Reginald" year=1904
      OK replaced 4
      ann> GET 5
      * 4 Saki / Reginald / 1904
      OK record 4 replaces 5
      """)
    expect members("FIND year:1872–1904") == [1, 4]
    expect send("ann", "FIND year:1904–1872").starts_with("ERR syntax")
    dialogue("""
      ann> SETS
      * #1 2 records found in books by year:1872-1904
      OK 1 set
      ann> WITHDRAW 4
      OK withdrew 4
      ann> GET 5
      * 4 (withdrawn) Saki / Reginald / 1904
      OK record 4 replaces 5
      """)
  })
}

test "merges outlast a restart, and REPLACE undoes just one of them" with scenarios {
  with_duplicates(() => {
    run_all(["MERGE 3 2", "MERGE 2 1"])
    power_loss()
    start([])
    sign_in("later", "ann")
    dialogue("""
      later> FORMAT brief
      OK brief
      later> SELECT books
      OK 2 records
      later> GET 3
      * 1 Twain, Mark / Roughing It / 1872
      OK record 1 replaces 3
      later> REPLACE 2 books author="Twain, Mark" title="Roughing It" year=1913
      OK replaced 2, no longer merged into 1
      later> FIND roughing
      OK #1 2 records
      later> SHOW 1
      * 1 Twain, Mark / Roughing It / 1872
      * 2 Twain, Mark / Roughing It / 1913
      OK 1-2 of 2
      later> GET 3
      * 2 Twain, Mark / Roughing It / 1913
      OK record 2 replaces 3
      """)
  })
}

const too_long_to_file = "ERR limit once spelled out, a heading or a word may have 8192 bytes, "
  + "less up to 100 for its record's number, collection and field"

test "a text that's too long once it's spelled out is refused with that limit" with scenarios {
  with_server(() => {
    sign_in("ann")
    expect send("ann", "ADD 1 books title={"ﷺ".repeat(each(500, 1333))}") == too_long_to_file
    expect send("ann", "PROPOSE {"ﷺ".repeat(20)} x")
      == "ERR syntax expected a name of up to 500 bytes once it's spelled out"
  })
}

// Returns a text that has `size` bytes once it's spelled out.
fn spelled_out_to(size: Int, ligature: Str) -> Text {
  each_size = key_of(ligature).size
  ligature.repeat(size / each_size) + "a".repeat(size % each_size)
}

test "in any field of any record, the limit that a refusal gives is the real one" with scenarios {
  // The first is four words, and the second joins its neighbors in one.
  ligature = each("ﷺ", "ﷲ")
  (id, collection) = each((1, "b"), (Int.max_value(), "b".repeat(64)))
  (fits, too_long) = (spelled_out_to(8_192 - 100, ligature), spelled_out_to(8_192 + 1, ligature))
  with_server(() => {
    sign_in("ann")
    expect send("ann", "ADD {id} {collection} title={too_long}") == too_long_to_file
    run_all(["ADD {id} {collection} title=x", "SELECT {collection}"])
    for tag in Tag.all.filter(tag => tag != :year) {
      run_all(["REPLACE {id} {collection} {tag.name}={fits}"])
      expect members("FIND {tag.name}={fits}") == [id]

      // A note has no heading, so only its words count.
      is_stored = tag == :note and ligature == "ﷺ"
      expect send("ann", "REPLACE {id} {collection} {tag.name}={too_long}")
        == if is_stored { "OK replaced {id}" } else { too_long_to_file }
      expect members("FIND {tag.name}={if is_stored { too_long } else { fits }}") == [id]
    }
  })
}
