// Handles one connection: it reads each line, runs it as a command, and sends the reply.
import net
import tasks
import server/listener
import ./protocol { Command }
import ./rejection { Rejection }
import ./session { Session }
import ./staff { Staff }

const max_line_size = 100_000  // A MARC 21 record has at most 99,999 bytes.

pub const options: listener.Options = listener.Options {
  idle_timeout: 2h,  // A cataloger may leave a search to go and look at a book.
  request_read_timeout: 1m,
  shutdown_timeout: 4s,
  files_per_connection: 0,
  memory_per_connection: 8 << 20,  // sets that list a million records between them
  limits: tasks.Limits { cpu: :per_slice(10s), memory: 512 << 20 },
}

pub fn handle_connection(edit connection: listener.Connection, staff: Staff) {
  var session = Session(), has_sent_command = false
  loop {
    connection.mark_idle()  // A shutdown doesn't wait for a connection that is between requests.
    command = read_command(edit connection) catch Rejection(rejection) {
      connection.send(error_line(rejection))

      // A client that begins badly may be speaking another protocol. Later, it's only a typing
      // mistake, which mustn't cost the session its sets.
      if has_sent_command { continue } else { return }
    }

    has_sent_command = true
    reply = session.run(command, staff, connection.socket) catch rejection {
      connection.send(error_line(rejection))
      if rejection.code is :token { return } else { continue }
    }

    connection.reserve_memory(reply.lines.sum(line => line.size))
    connection.send(reply.text())
    if command is :quit { return }
  }
}

fn read_command(edit connection: listener.Connection) -> Command {
  line = connection.read_line(max_line_size) catch :too_long {
    connection.skip_line()
    fail Rejection(:limit, "a line may have {max_line_size} bytes")
  }

  protocol.parse(line)
}

fn error_line(rejection: Rejection) -> Text { "ERR {rejection.code.name} {rejection.detail}\n" }

pub fn send_goodbye(socket: net.Conn, reason: listener.EndReason) {
  match reason {
    :full => _ = Net.write(socket, "BYE the server is full\n")
    :draining => _ = Net.write(socket, "BYE the server is shutting down\n")
    :idle => _ = Net.write(socket, "BYE the session was idle for too long\n")
    :too_long | :stopped(_) | :closed | :aborted => {}
  }
}
