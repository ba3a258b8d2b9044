import server/scenarios { checkpoint, run_command, write_bytes }
import ./main
import ./scenes { run_all, send, sign_in, with_books, with_server }

with scenarios

pub fn cataloger_named(name: Str) -> Cataloger { Cataloger { name, is_approver: false } }

test "only a cataloger who has signed in can change anything" {
  with_books(["9 books title=Emma"], () => {
    run_all(["FIND emma"])
    for command in [
      "ADD 1 books title=Emma",
      "REPLACE 1 books title=Emma",
      "WITHDRAW 1",
      "MERGE 1 9",
      "PROPOSE Saki Munro",
      "APPROVE Saki Munro",
      "RETRACT Saki Munro",
      "SAVE 1 emma",
      "FORGET emma",
    ] {
      expect send("visitor", command) == "ERR denied sign in with LOGIN first"
      expect send("ann", command).starts_with("OK")
    }
  })
}

test "a wrong token closes the connection, and no token is logged" {
  with_server(() => {
    since = checkpoint()
    reply = write_bytes("guesser", "LOGIN secret-token-of-cy\nLOGIN secret-token-of-ann\n", 1s)
    expect reply.bytes() == "ERR token nobody has that token\n" and reply.is_closed()
    sign_in("ann")
    expect not since.was_logged("secret-token")
  })
}

test "without CATALOGERS, nobody can sign in" {
  token = each(`""`, "secret-token-of-ann")
  scenarios.run(main.main, settings: ["--listen", "127.0.0.1:8090"], () => {
    expect send("visitor", "COLLECTIONS") == "OK 0 collections"
    expect send("visitor", "LOGIN {token}") == "ERR token nobody has that token"
  })
}

test "the server doesn't start with an approver who isn't a cataloger" {
  scenarios.run(
    main.main,
    autostart: false,
    settings: ["CATALOGERS=ann:secret-token-of-ann"],
    () => {
      result = run_command("--listen 127.0.0.1:8090 --approver cy")
      expect result.exit_code == 2 and result.stdout == ""
      expect result.stderr.contains("each --approver has to be one of the CATALOGERS")
    },
  )
}
