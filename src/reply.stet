// What a command that succeeds sends back.

pub data Reply { summary: Text, lines: List<Text> = [] }

pub fn Reply.text(self) -> Text {
  @lines.map(line => "* {line}\n").join("") + "OK {@summary}\n"
}

// A reply whose summary counts its lines.
pub fn listing(noun: Str, take lines: List<Text>) -> Reply {
  Reply { summary: counted(lines.size, noun), lines }
}

// Programs read these numbers, so they have no commas.
pub fn counted(count: Int, noun: Str) -> Text {
  if count == 1 { "1 {noun}" } else { "{count} {noun}s" }
}
