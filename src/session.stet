// One client's dialogue: what it has chosen so far, and what each command does.
import net
import ./formats { Format }
import ./protocol { Command }
import ./record { Label }
import ./rejection { Rejection }
import ./staff { Cataloger, Staff }
import ./state { change, read }

// The client gets each of `lines` after "* ", and then "OK" and the summary.
pub data Reply { summary: Text, lines: List<Text> = [] }

pub type Session {
  cataloger: Cataloger? = none,
  format: Format? = none,
  collections: List<Label> = [],
}

pub fn Session.new() -> Session { Session {} }

pub fn Session.run(edit self, command: Command, staff: Staff, socket: net.Conn) -> Reply {
  match command {
    :login(token) => {
      cataloger = staff.sign_in(socket, token)
      @cataloger = cataloger
      Reply { summary: "hello {cataloger.name}" }
    }
    :format(offered) => {
      format = formats.agree(offered)
      @format = format
      Reply { summary: format.name }
    }
    :collections => listing("collection", read(state => {
      state.catalog.collections().map(name => "{name} {records(state.catalog.size_of(name))}")
    }))
    :select(names) => @select(names)
    :get(id) => {
      line = @agreed_format().line(id, read(state => state.catalog.get(id)))
      Reply { lines: [line], summary: "record {id}" }
    }
    :add(id, record) => {
      change(@signed_in(), state => state.catalog.add(id, record))
      Reply { summary: "added {id}" }
    }
    :replace(id, record) => {
      change(@signed_in(), state => state.catalog.replace(id, record))
      Reply { summary: "replaced {id}" }
    }
    :withdraw(id) => {
      change(@signed_in(), state => state.catalog.withdraw(id))
      Reply { summary: "withdrew {id}" }
    }
    :quit => Reply { summary: "bye" }
  }
}

fn Session.select(edit self, names: [Label]) -> Reply {
  var collections = names.sorted()
  collections.dedup()
  sizes = read(state => collections.map(name => state.catalog.size_of(name)))
  if sizes.find(0) is some(at) {
    fail Rejection(:missing, "there is no collection {collections[at]}")
  }

  @collections = collections
  Reply { summary: records(sizes.sum()) }
}

fn records(count: Int) -> Text { count.with_noun("record", "records") }

fn listing(noun: Str, take lines: List<Text>) -> Reply {
  Reply { summary: lines.size.with_noun(noun, "{noun}s"), lines }
}

fn Session.signed_in(self) -> Cataloger {
  @cataloger else fail Rejection(:denied, "sign in with LOGIN first")
}

fn Session.agreed_format(self) -> Format {
  @format else fail Rejection(:format, "agree on one with FORMAT first")
}
