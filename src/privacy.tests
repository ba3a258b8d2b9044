import tasks
import server/scenarios { power_loss, start }
import ./saved_sets
import ./scenes { dialogue, listed, run_all, send, sign_in, with_library }
import ./sets { Origin }
import ./staff { cataloger_named }

// These leave the server as they found it, so they get the same replies each time.
const probes = """
  COLLECTIONS
  PROPOSALS
  SAVED
  RECALL river
  FORGET river
  SETS
  FORMAT json
  SHOW 1
  EXPLAIN 1 1
  SELECT books
  BROWSE subject
  FIND whale
  GET 1
  SAVE 1 river
  SAVED
  RECALL river
  SHOW 2
  EXPLAIN 2 4
  FORGET river
  """

fn heard_by(outsider: Str?, connection: Str) -> List<Text> {
  if outsider is some(name) { sign_in(connection, name) }
  probes.lines().map(command => send(connection, command))
}

// `two_worlds` only compares HTTP replies, so this compares two connections' instead.
test "nobody else can tell that a set has been saved, or harm it" with scenarios {
  outsider: Str? = each(some("bo"), none)
  with_library(() => {
    before = heard_by(outsider, "before")
    run_all(["SELECT books", "FIND mississippi", "SAVE 1 river", "SAVE 1 secret"])

    expect heard_by(outsider, "after") == before
    power_loss()
    start([])
    expect heard_by(outsider, "restarted") == before

    sign_in("owner", "ann")
    expect send("owner", "SAVED") == "* river 3 records\n* secret 3 records\nOK 2 sets"
  })
}

test "a second LOGIN on a connection gives up the first cataloger's saved sets" with scenarios {
  with_library(() => {
    run_all(["SELECT books", "FIND whale", "SAVE 1 whales", "DROP 1"])

    sign_in("ann", "bo")
    expect send("ann", "SAVED") == "OK 0 sets"
    expect send("ann", "RECALL whales") == "ERR missing you have no set named whales"
  })
}

test "a set that was recalled isn't shown to the next cataloger on the connection" with scenarios {
  with_library(() => {
    run_all(["SELECT books", "FIND whale", "SAVE 1 whales", "DROP 1", "RECALL whales"])

    dialogue("""
      ann> LOGIN secret-token-of-bo
      ERR denied DROP this session's sets first, or connect again
      ann> LOGIN secret-token-of-ann
      OK hello ann
      ann> DROP 2
      OK dropped #2
      ann> LOGIN secret-token-of-bo
      OK hello bo
      ann> SETS
      OK 0 sets
      ann> EXPLAIN 2 4
      ERR missing set #2 has been dropped
      """)
  })
}

test "a visitor who signs in keeps the sets that they made" with scenarios {
  with_library(() => {
    run_all(["SELECT books", "FIND whale"], "bo")
    sign_in("bo")
    expect listed("bo", "1") == [4]
  })
}

test "when sessions save under one name at once, each cataloger keeps a confirmed set"
    with scenarios {
  with_library(() => {
    sessions = [("sawyer", "ann"), ("finn", "ann"), ("whale", "bo")]
    for (word, name) in sessions {
      sign_in(word, name)
      run_all(["SELECT books", "FIND {word}"], word)
    }

    replies =
      simulate(only: [], () => tasks.map(sessions, ((word, _)) => send(word, "SAVE 1 mine")))
    expect replies[..2].sorted()
      == ["ERR exists you already have a set named mine", "OK saved mine"]
    expect replies[2] == "OK saved mine"

    record_of_ann = if replies[0] == "OK saved mine" { 2 } else { 3 }
    for (word, name) in sessions {
      expect send(word, "RECALL mine") == "OK #2 1 record"
      expect listed(word, "2") == [if name == "ann" { record_of_ann } else { 4 }]
    }
  })
}

type Owner = an | ann | anna  // Each name begins the next, as a careless prefix would match.
type Name = first | second | third
type Step = save(Owner, Name, size: u8) | forget(Owner, Name) | restart

test "only a cataloger's own sets count toward their quotas" (steps: List<Step>) {
  var sets = SavedSets()
  for step in steps {
    (owner, request) = match step {
      :save(who, name, size) => {
        ids = List.filled_by(size, at => record.RecordId(at + 1))
        origins = List.filled(1 + size % 3, Origin.search([], :all_of([]), 0))
        (who, Request.save(Label(name.name), Snapshot { origins, ids }))
      }
      :forget(who, name) => (who, Request.forget(Label(name.name)))
      :restart => {
        saved_sets.lose_what_is_unsaved(edit sets)
        (Owner.ann, Request.list)
      }
    }

    _ = perform(edit sets, cataloger_named(owner.name), request) catch _ {}
    for viewer in Owner.all.map(each => cataloger_named(each.name)) {
      own = sets.list(viewer).map(((name, _)) => sets.get(viewer, Label(name)))
      expect sets.total_members(viewer) == own.sum(snapshot => snapshot.ids.size)
      expect sets.total_step_bytes(viewer) == own.sum(snapshot => saved_sets.step_bytes(snapshot))
    }
  }
}
