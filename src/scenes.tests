// Helpers for the tests that run the real main on a simulated network, disk and clock.
import server/scenarios { write_bytes }
import ./main

pub fn with_server(scene: fn()) {
  scenarios.run(main.main, settings: ["--listen", "127.0.0.1:8090"], scene)
}

// Sends a line on the named connection, which stays open. Returns the reply, which is empty if
// there wasn't one.
pub fn send(client: Str, line: Str) -> Text {
  write_bytes(client, "{line}\n", 10s).bytes().utf8_lossy().trim_end()
}

// Sends each line of the transcript that begins with "> ", and expects the other lines as replies.
pub fn dialogue(client: Str, transcript: Str) {
  commands = transcript.lines().filter_map(line => line.strip_prefix("> "))
  expect commands.map(command => "> {command}\n{send(client, command)}").join("\n") == transcript
}
