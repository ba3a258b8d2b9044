// Tests of connections, restarts and failures.
import tasks
import server/scenarios {
  checkpoint, power_loss, send_sigterm, set_disk_fault, start, wait, write_bytes,
}
import ./scenes {
  dialogue, found, listed, run_all, send, sign_in, with_duplicates, with_library, with_server,
}

with scenarios

test "a record that was added outlasts a power failure" {
  with_server(() => {
    sign_in("before", "ann")
    expect send("before", `ADD 7 books title="Emma" year=1815`) == "OK added 7"
    power_loss()
    start([])
    sign_in("after", "ann")
    expect send("after", "ADD 7 books title=Persuasion") == "ERR exists there is already a record 7"
  })
}

test "when several clients add the same number at once, only one succeeds" {
  with_server(() => {
    for i in 0..3 { sign_in("client-{i}", "ann") }
    replies = simulate(only: [], () => {
      tasks.map_index(3, i => send("client-{i}", "ADD 7 books title=Emma"))
    })

    expect replies.count(reply => reply == "OK added 7") == 1
    expect replies.count(reply => reply.starts_with("ERR exists")) == 2
  })
}

test "when merges race to close a circle, one is refused and one record is kept" {
  with_duplicates(() => {
    for i in 0..3 { sign_in("client-{i}", "ann") }
    replies = simulate(only: [], () => {
      tasks.map_index(3, i => send("client-{i}", "MERGE {i + 1} {(i + 1) % 3 + 1}"))
    })

    expect replies.count(reply => reply.starts_with("OK merged")) == 2
    refused =
      replies.find_where(reply => reply.starts_with("ERR conflict")) else panic("none was refused")
    for id in 1..=3 {
      expect send("ann", "GET {id}").starts_with("* {refused + 1} Twain")
    }
  })
}

test "a mistake is explained, and the session goes on" {
  with_server(() => {
    sign_in("ann")
    dialogue("""
      ann> add 1 Books Title=Emma
      OK added 1
      ann> FETCH 1
      ERR unknown there is no such command
      ann> ADD 0 books title=Emma
      ERR syntax expected a record number
      ann> ADD 2 books
      ERR syntax expected a field's name
      ann> ADD 2 books/old title=Emma
      ERR syntax expected a name of up to 64 letters, digits and -_.
      ann> ADD 2 books title=" "
      ERR syntax expected a text of 1 to 4000 bytes
      ann> ADD 2 books year=815
      ERR syntax expected a year of four digits
      ann> QUIT now
      ERR syntax expected the end of the line
      """)
    expect send("ann", "x".repeat(100_001)) == "ERR limit a line may have 100000 bytes"

    farewell = write_bytes("ann", "QUIT\r\n", 1s)
    expect farewell.bytes() == "OK bye\n" and farewell.is_closed()
  })
}

test "a connection that doesn't begin with a command is closed, and its other lines aren't run" {
  with_server(() => {
    reply = write_bytes("stranger", "HELO\nLOGIN secret-token-of-bo\nADD 1 books title=Spam\n", 1s)
    expect reply.bytes() == "ERR unknown there is no such command\n" and reply.is_closed()
    sign_in("ann")
    expect send("ann", "ADD 1 books title=Emma") == "OK added 1"
  })
}

test "a shutdown doesn't wait for an idle client" {
  with_server(() => {
    sign_in("ann")
    since = checkpoint()
    send_sigterm()
    expect since.exit_codes() == [0]
    expect checkpoint().at - since.at < 1000
  })
}

test "an idle session is told why it's closed" {
  with_server(() => {
    sign_in("ann")
    wait(3h)
    expect write_bytes("ann", "", 1s).bytes() == "BYE the session was idle for too long\n"
  })
}

test "a line that's left unfinished for a minute ends the session" {
  with_server(() => {
    sign_in("ann")
    early = write_bytes("ann", "FIND wha", 59s)
    expect early.bytes().is_empty() and not early.is_closed()

    farewell = write_bytes("ann", "", 2s)
    expect farewell.bytes() == "BYE the session was idle for too long\n" and farewell.is_closed()
  })
}

test "a change that can't be saved isn't seen, and the session keeps its sets" {
  with_library(() => {
    run_all(["SELECT books", "FIND whale"])
    set_disk_fault(:full)
    expect send("ann", "REPLACE 4 books title=Typee") == "ERR down nothing was saved"
    expect found("typee") == []

    set_disk_fault(:ok)
    expect send("ann", "REPLACE 4 books title=Omoo") == "OK replaced 4"
    expect found("omoo") == [4] and listed("ann", "#1") == [4]
  })
}

test "a search that races with a change sees all of it or none, and can explain what it found" {
  with_library(() => {
    expect send("bo", "SELECT books") == "OK 5 records"
    (_, reply) = simulate(
      only: [],
      () => tasks.all(
        () => send("ann", "REPLACE 4 books title=Typee"),
        () => send("bo", "FIND whale OR typee"),
      ),
    )
    expect reply == "OK #1 1 record"

    story = send("bo", "EXPLAIN 1 4")
    saw_old_text = story.contains(`"whale" matches`)
    expect story.contains(`"typee" matches`) != saw_old_text
    expect story.contains("has changed since") == saw_old_text
  })
}

// This runs many times, with a crash, a power loss, a full disk or a failed sync at each write.
test "whatever fails, a confirmed change is kept, a refused one isn't, and a saved set is unharmed" {
  with_library(() => {
    run_all(["SELECT books", "FIND whale", "SAVE 1 whales"])

    reply = simulate(() => send("ann", "REPLACE 4 books title=Typee"))
    was_saved = found("typee") == [4]
    expect (found("whale") == [4]) != was_saved
    if reply.starts_with("OK") { expect was_saved }
    if reply.starts_with("ERR down") { expect not was_saved }

    sign_in("later", "ann")
    expect send("later", "RECALL whales") == "OK #1 1 record"
    expect send("later", "EXPLAIN 1 4").contains(`matches title="Moby-Dick; or, The White Whale"`)
  })
}

test "whatever fails, a confirmed merge is kept, and a refused one changes nothing" {
  with_duplicates(() => {
    run_all(["MERGE 3 2"])
    reply = simulate(() => send("ann", "MERGE 2 1"))
    seen = ["FORMAT brief", "GET 3", "SELECT books"]
      .map(command => send("later", command))[1..]
      .join("\n")
    before = "* 2 Twain, M. / Roughing it / 1872\nOK record 2 replaces 3\nOK 3 records"
    after = "* 1 Twain, Mark / Roughing It / 1872\nOK record 1 replaces 3\nOK 2 records"
    expect seen == before or seen == after
    if reply.starts_with("OK") { expect seen == after }
    if reply.starts_with("ERR down") { expect seen == before }
  })
}

test "whatever fails, a saved set or a cross-reference is changed wholly or not at all" {
  set_time_limit(120s)
  (change, probe, before, after) = each(
    (
      "SAVE 1 again",
      "SAVED",
      "* whales 1 record\nOK 1 set",
      "* again 1 record\n* whales 1 record\nOK 2 sets",
    ),
    ("FORGET whales", "SAVED", "* whales 1 record\nOK 1 set", "OK 0 sets"),
    (`APPROVE Tommo "Melville, Herman"`, "FIND tommo", "OK #1 0 records", "OK #1 1 record"),
  )

  with_library(() => {
    run_all(["SELECT books", "FIND whale", "SAVE 1 whales", `PROPOSE Tommo "Melville, Herman"`])

    reply = simulate(() => send("ann", change))
    sign_in("later", "ann")
    expect send("later", "SELECT books") == "OK 5 records"
    seen = send("later", probe)
    expect seen == before or seen == after
    if reply.starts_with("OK") { expect seen == after }
    if reply.starts_with("ERR down") { expect seen == before }
  })
}
