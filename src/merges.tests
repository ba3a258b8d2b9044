// Merges that race or meet a failure are in main.tests, and their explanations in explaining.tests.
import server/scenarios { power_loss, start }
import ./scenes { dialogue, members, run_all, send, sign_in, with_duplicates }

with scenarios

test "a merged number leads to the last record kept, and the duplicate leaves searches" {
  with_duplicates(() => {
    dialogue("""
      ann> MERGE 3 2
      OK merged 3 into 2
      ann> GET 3
      * 2 Twain, M. / Roughing it / 1872
      OK record 2 replaces 3
      ann> COLLECTIONS
      * books 3 records
      OK 1 collection
      ann> MERGE 2 1
      OK merged 2 into 1
      ann> GET 3
      * 1 Twain, Mark / Roughing It / 1872
      OK record 1 replaces 3
      ann> GET 1
      * 1 Twain, Mark / Roughing It / 1872
      OK record 1
      ann> BROWSE author
      * 1 "Saki"
      * 1 "Twain, Mark"
      OK 2 headings
      """)
    expect members("FIND roughing") == [1]
    expect members(`FIND author="Twain, M."`) == []

    for format in ["tagged", "json"] {
      expect send("ann", "FORMAT {format}") == "OK {format}"
      expect send("ann", "GET 3") == send("ann", "GET 1") + " replaces 3"
    }
  })
}

test "a merge that doesn't fit is refused, and changes nothing" {
  with_duplicates(() => {
    run_all(["MERGE 3 2", "MERGE 2 1"])
    before = List.filled_by(5, at => send("ann", "GET {at + 1}"))
    dialogue("""
      ann> MERGE 1 1
      ERR conflict those are the same record
      ann> MERGE 1 3
      ERR conflict record 3 has been merged into 2
      ann> MERGE 2 1
      ERR conflict record 2 has been merged into 1
      ann> MERGE 4 5
      ERR conflict record 5 is withdrawn
      ann> WITHDRAW 2
      ERR conflict record 2 has been merged into 1
      ann> MERGE 9 1
      ERR missing there is no record 9
      ann> MERGE 2 9
      ERR missing there is no record 9
      ann> MERGE 9 9
      ERR missing there is no record 9
      ann> MERGE 5
      ERR syntax expected a record number
      ann> ADD 2 books title=x
      ERR exists there is already a record 2
      visitor> MERGE 5 4
      ERR denied sign in with LOGIN first
      """)
    expect List.filled_by(5, at => send("ann", "GET {at + 1}")) == before
  })
}

test "a merged number follows what happens to the kept record" {
  with_duplicates(() => {
    run_all(["MERGE 3 2", "MERGE 2 1"])
    sign_in("bo")
    dialogue("""
      bo> MERGE 5 4
      OK merged 5 into 4
      ann> REPLACE 4 books author="Saki" title="Reginald" year=1904
      OK replaced 4
      ann> GET 5
      * 4 Saki / Reginald / 1904
      OK record 4 replaces 5
      """)
    expect members("FIND year:1872–1904") == [1, 4]
    expect send("ann", "FIND year:1904–1872").starts_with("ERR syntax")
    dialogue("""
      ann> SETS
      * #1 2 records found in books by year:1872-1904
      OK 1 set
      ann> WITHDRAW 4
      OK withdrew 4
      ann> GET 5
      * 4 (withdrawn) Saki / Reginald / 1904
      OK record 4 replaces 5
      """)
  })
}

test "merges outlast a restart, and REPLACE undoes just one of them" {
  with_duplicates(() => {
    run_all(["MERGE 3 2", "MERGE 2 1"])
    power_loss()
    start([])
    sign_in("later", "ann")
    dialogue("""
      later> FORMAT brief
      OK brief
      later> SELECT books
      OK 2 records
      later> GET 3
      * 1 Twain, Mark / Roughing It / 1872
      OK record 1 replaces 3
      later> REPLACE 2 books author="Twain, Mark" title="Roughing It" year=1913
      OK replaced 2, no longer merged into 1
      later> FIND roughing
      OK #1 2 records
      later> SHOW 1
      * 1 Twain, Mark / Roughing It / 1872
      * 2 Twain, Mark / Roughing It / 1913
      OK 1-2 of 2
      later> GET 3
      * 2 Twain, Mark / Roughing It / 1913
      OK record 2 replaces 3
      """)
  })
}

// ## Sets that list a merged number

test "a merged member keeps its number and its place, and has the kept record's text" {
  with_duplicates(() => {
    run_all(["SELECT books gifts", "FIND twain", "SAVE 1 twain", "MERGE 3 2"])
    dialogue("""
      ann> SHOW 1
      * 1 Twain, Mark / Roughing It / 1872
      * 2 Twain, M. / Roughing it / 1872
      * 3 (merged into 2) Twain, M. / Roughing it / 1872
      OK 1-3 of 3
      ann> REPLACE 2 rare title=Roughing
      OK replaced 2
      ann> FORMAT json
      OK json
      ann> SHOW 1 3
      * \{"id":3,"withdrawn":false,"merged_into":2,"collection":"rare","fields":[\{"tag":"title","text":"Roughing"}]}
      OK 3-3 of 3
      ann> WITHDRAW 2
      OK withdrew 2
      ann> FORMAT tagged
      OK tagged
      ann> SHOW 1 3
      * 3 (merged into 2) (withdrawn) rare title="Roughing"
      OK 3-3 of 3
      """)
    expect members("RECALL twain") == [1, 2, 3]
  })
}

test "SHOW names the last record kept, and REPLACE says that it undid a merge" {
  with_duplicates(() => {
    run_all(["SELECT gifts", "FIND ruffing", "MERGE 3 2"])
    dialogue("""
      ann> SHOW 1
      * 3 (merged into 2) Twain, M. / Roughing it / 1872
      OK 1-1 of 1
      ann> MERGE 2 1
      OK merged 2 into 1
      ann> SHOW 1
      * 3 (merged into 1) Twain, Mark / Roughing It / 1872
      OK 1-1 of 1
      ann> FORMAT tagged
      OK tagged
      ann> SHOW 1
      * 3 (merged into 1) books author="Twain, Mark" title="Roughing It" year="1872"
      OK 1-1 of 1
      """)
    run_all(["FORMAT json"])
    expect send("ann", "SHOW 1")
      .starts_with(`* {"id":3,"withdrawn":false,"merged_into":1,"collection":"books",`)
    expect send("ann", "GET 3").starts_with(`* {"id":1,"withdrawn":false,"collection":"books",`)

    run_all(["FORMAT brief", "WITHDRAW 1"])
    dialogue("""
      ann> SHOW 1
      * 3 (merged into 1) (withdrawn) Twain, Mark / Roughing It / 1872
      OK 1-1 of 1
      ann> REPLACE 3 books title=Sketches
      OK replaced 3, no longer merged into 1
      ann> SHOW 1
      * 3 - / Sketches / -
      OK 1-1 of 1
      ann> REPLACE 3 books title=Sketches
      OK replaced 3
      """)
  })
}

test "a merged member is narrowed and sorted by the text that SHOW gives it" {
  with_duplicates(() => {
    run_all(["SELECT books gifts", "FIND twain", "MERGE 3 4"])
    expect members("NARROW 1 ruffing") == []
    expect members("NARROW 1 reginald") == [3]
    expect members("SORT 1 author") == [3, 2, 1]
  })
}
