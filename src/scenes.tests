// Helpers for the tests that run the real main on a simulated network, disk and clock.
import server/scenarios { write_bytes }
import ./main

pub fn with_server(scene: fn()) {
  catalogers = "CATALOGERS=ann:secret-token-of-ann,bo:secret-token-of-bo"
  scenarios.run(main.main, settings: [catalogers, "--listen", "127.0.0.1:8090"], scene)
}

// Signs a connection in, as the cataloger that it's named after unless `name` is given.
pub fn sign_in(client: Str, name: Str? = none) {
  cataloger = name else client
  expect send(client, "LOGIN secret-token-of-{cataloger}") == "OK hello {cataloger}"
}

// Sends a line on the named connection, which stays open. Returns the reply, which is empty if
// there wasn't one.
pub fn send(client: Str, line: Str) -> Text {
  write_bytes(client, "{line}\n", 10s).bytes().utf8_lossy().trim_end()
}

// Sends each line of the form "client> command", and expects the lines between them as the replies.
pub fn dialogue(transcript: Str) {
  var heard = List<Text>()
  for line in transcript.lines() {
    (client, some(command)) = line.cut_text("> ") else continue
    if not client.has(' ') { heard.push("{line}\n{send(client, command)}") }
  }

  expect heard.join("\n") == transcript
}
