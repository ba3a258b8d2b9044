// CATALOGERS=NAME:TOKEN,… catalog --listen HOST:PORT [--data DIR] [--approver NAME]…
//
// A search server for a library's catalog. README.md describes its protocol.
import cli
import net
import system
import tasks
import server/listener
import server/saved_state
import ./completions
import ./privacy
import ./session { Session }
import ./staff { Staff }
import ./state { database }
import ./talk
import ./variants

// So the claims on `Session.run` cover every change that's saved once the server is listening.
claim never uses state.change except [Session.run]

data Options is cli.Cli {
  listen: net.Address,        // where clients connect
  data: cli.File?,            // the folder that holds the catalog (data by default)
  approver: List<Text> = [],  // a cataloger who may approve cross-references
}

fn serve(address: net.Address, catalogers: Staff) {
  has_listened = listener.serve(
    address.host,
    address.port,
    talk.options,
    port => Console.line("listening on {address.line_with_port(port)}"),
    connection => talk.handle_connection(edit connection, catalogers),
    talk.send_goodbye,
  )
  if not has_listened { tasks.quit(1) }
}

fn main() {
  claim before serve(_, _) { state.refile_names returned _ }

  system.private_file_modes()  // so that this machine's other users can't read what it saves
  options = cli.read<Options>("catalog")
  catalogers = staff.load(options.approver)
  folder: Path = options.data?.path() else "data"
  with saved_state.Store = database.open_in(folder) {
    state.refile_names()
    database.upkeep().run(() => serve(options.listen, catalogers))
  }
}
