// One client's dialogue: what it has chosen so far, and what each command does.
import ./protocol { Command }
import ./state { change }

// The client gets each of `lines` after "* ", and then "OK" and the summary.
pub data Reply { summary: Text, lines: List<Text> = [] }

pub type Session {}

pub fn Session.new() -> Session { Session {} }

pub fn Session.run(edit self, command: Command) -> Reply {
  match command {
    :add(id, record) => {
      change(state => state.catalog.add(id, record))
      Reply { summary: "added {id}" }
    }
    :quit => Reply { summary: "bye" }
  }
}
