import bytes
import server/scenarios { power_loss, set_disk_fault, start }
import ./query { Query, Term }
import ./scenes { dialogue, make_set, run_all, send, sign_in, with_books, with_library }
import ./sets { Origin }
import ./sorting { SortKey }
import ./staff { cataloger_named }

test "a saved set outlasts a restart and changes to the catalog, with its order and its story"
    with scenarios {
  with_library(() => {
    run_all([
      "SELECT books",
      "FIND whale",
      "FIND title:adventures",
      "SORT 2 -year",
      "SAVE 3 boys",
      "WITHDRAW 3",
      "REPLACE 2 books title=Sawyer",
      "ADD 9 books title=Adventures",
    ])

    power_loss()
    start([])
    sign_in("later", "ann")
    dialogue("""
      later> FORMAT brief
      OK brief
      later> RECALL boys
      OK #2 2 records
      later> SHOW 2
      * 3 (withdrawn) Twain, Mark / Adventures of Huckleberry Finn / 1884
      * 2 - / Sawyer / -
      OK 1-2 of 2
      later> RECALL boys
      OK #4 2 records
      later> EXPLAIN 4 2
      * #4 sorted from #3 by -year
      * #3 found in books by title:"adventures"
      * #3: title:"adventures" matches title="The Adventures of Tom Sawyer"
      * #3: the record has changed since then
      OK record 2 in #4
      """)
  })
}

test "a saved set belongs to its cataloger, and isn't overwritten" with scenarios {
  with_library(() => {
    sign_in("bo")
    dialogue("""
      ann> SELECT books
      OK 5 records
      ann> FIND mississippi
      OK #1 3 records
      ann> FIND narwhal
      OK #2 0 records
      ann> SAVE 1 river
      OK saved river
      ann> SAVE 2 river
      ERR exists you already have a set named river
      ann> SAVE 2 empty
      OK saved empty
      bo> SAVED
      OK 0 sets
      bo> RECALL river
      ERR missing you have no set named river
      bo> FORGET river
      ERR missing you have no set named river
      visitor> RECALL river
      ERR denied sign in with LOGIN first
      ann> SAVED
      * empty 0 records
      * river 3 records
      OK 2 sets
      ann> FORGET river
      OK forgot river
      ann> RECALL river
      ERR missing you have no set named river
      """)
  })
}

test "the deepest query that's allowed can be saved and read back" with scenarios {
  with_library(() => {
    query = "(a OR whale ".repeat(15) + "whale" + ")".repeat(15)
    run_all(["SELECT books", "FIND b OR whale {query}", "SAVE 1 deep"])

    power_loss()
    start([])
    sign_in("later", "ann")
    expect send("later", "RECALL deep") == "OK #1 1 record"
  })
}

fn connect_as_ann(client: Str) {
  sign_in(client, "ann")
  run_all(["SELECT books"], client)
}

// Saves what's new against the list in one session, and adds it to the list in another.
fn update_list(year: Int) {
  (finder, adder, size) = ("finder-{year}", "adder-{year}", year - 2000)
  connect_as_ann(finder)
  seen = make_set(finder, "RECALL seen", size)
  all = make_set(finder, "FIND year:-{year}", size + 1)
  expect send(finder, "SAVE {make_set(finder, "COMBINE {all} NOT {seen}", 1)} new")
    == "OK saved new"

  connect_as_ann(adder)
  (first, second) = (make_set(adder, "RECALL seen", size), make_set(adder, "RECALL new", 1))
  both = make_set(adder, "COMBINE {first} OR {second}", size + 1)
  run_all(["FORGET seen", "FORGET new", "SAVE {both} seen"], adder)
}

test "a saved list can be brought up to date week after week" with scenarios {
  books = List.filled_by(13, at => "{2000 + at} books title=Whales year={2000 + at}")
  with_books(books, () => {
    run_all(["FIND year:2000", "SAVE 1 seen"])
    for year in 2001..=2012 { update_list(year) }

    power_loss()
    start([])
    connect_as_ann("later")
    expect send("later", "RECALL seen") == "OK #37 13 records"
    expect send("later", "EXPLAIN 37 2000").contains(`year:"2000" matches year="2000"`)
    expect send("later", "EXPLAIN 37 2012").contains(`year:-2012 matches year="2012"`)
  })
}

test "searches that are alike share a number, unless the catalog changed between them"
    with scenarios {
  with_books(["1 books title=Whales"], () => {
    run_all(["FIND whales", "FIND WHALES", "ADD 2 maps title=Kent", "FIND whales"])
    run_all(["COMBINE 1 OR 2", "COMBINE 1 OR 3"])
    sign_in("later", "ann")
    dialogue("""
      ann> SAVE 4 Same.Day
      OK saved same.day
      ann> SAVE 5 later
      OK saved later
      later> RECALL same.day
      OK #2 1 record
      later> RECALL later
      OK #5 1 record
      later> SETS
      * #2 1 record combined as #1 OR #1
      * #5 1 record combined as #3 OR #4
      OK 2 sets
      later> DROP 1
      ERR missing set #1 has been dropped
      """)
  })
}

type Bulk = steps | terms | long_words | name_forms | collections | sort_keys

// Returns the steps of a set, which take some megabytes.
fn bulky_origins(bulk: Bulk) -> List<Origin> {
  term = Term(none, :phrase(["whale"]))
  origin: Origin = match bulk {
    :steps => return List.filled(10_000, Origin.narrowing(1, :term(term), 0))
    :terms => :search([], :any_of(List.filled(200, Query.term(term))), 0)
    :long_words => :search([], :term(Term(none, :phrase(["x".repeat(90_000)]))), 0)
    :name_forms => :search([], :term(Term { ..term, sought: List.filled(900, term.sought[0]) }), 0)
    :collections => :search(List.filled(900, Label("x".repeat(64))), :term(term), 0)
    :sort_keys => :sorting(1, List.filled(14_000, SortKey { tag: :year, is_descending: false }))
  }

  List.filled(100, origin)
}

test "whatever made a cataloger's sets, they fill only their share of memory, and nobody else's" {
  snapshot = Snapshot { origins: bulky_origins(each(Bulk.all)), ids: [] }
  size = bytes.memory_size(snapshot.origins) else panic("steps can be measured")
  (ann, bo) = (cataloger_named("ann"), cataloger_named("bo"))
  var sets = SavedSets()
  for number in 0..100_000_000 / size { sets.save(ann, Label("set-{number}"), snapshot) }
  expect sets.save(ann, "extra", snapshot) fails Rejection { code: :limit, .. }

  expect sets.save(bo, "extra", snapshot) succeeds
  sets.forget(ann, "set-0")
  expect sets.save(ann, "extra", snapshot) succeeds
}

pub fn lose_what_is_unsaved(edit sets: SavedSets) { sets.step_totals.clear() }

test "the quota for steps counts just the sets that were saved, before and after a restart"
    with scenarios {
  set_time_limit(120s)
  wordy = "FIND narwhal" + " b".repeat(20_000)  // Its steps take some 6 MB.
  with_library(() => {
    run_all(["SELECT books", wordy])
    set_disk_fault(:full)
    for _ in 0..20 {
      expect send("ann", "SAVE 1 lost") == "ERR down nothing was saved"
    }

    set_disk_fault(:ok)
    replies = List.filled_by(20, number => send("ann", "SAVE 1 set-{number}"))
    expect replies[0] == "OK saved set-0" and replies[19].starts_with("ERR limit")

    power_loss()
    start([])
    sign_in("later", "ann")
    expect send("later", "RECALL set-0") == "OK #1 0 records"
    expect send("later", "SAVE 1 again").starts_with("ERR limit")
    expect send("later", "FORGET set-0") == "OK forgot set-0"
    expect send("later", "SAVE 1 again") == "OK saved again"
  })
}

test "the rule refuses an edit of a saved set" {
  var before = SavedSets(), tx = saved_state.fake_tx("", Moment.epoch())
  before.snapshots.put(("ann", "river"), Snapshot {
    origins: [:search([], :all_of([]), 0)],
    ids: [1],
  })

  var after = copy before
  _ = after.snapshots.update(("ann", "river"), snapshot => snapshot.ids.push(2))
  tx.skip_proof()  // This breaks the rule on purpose.
  rules(before, after, edit tx)
  expect tx.broken_rule is not none
}
