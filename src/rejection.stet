// Why a command was refused. The client gets "ERR", the code's name and the detail.

pub type Code =
  | unknown   // There's no such command.
  | syntax    // The command is malformed.
  | token     // The sign-in failed, and the connection will be closed.
  | denied    // The client isn't signed in as someone who may do this.
  | format    // No record format has been agreed on.
  | missing   // Something that the command names doesn't exist.
  | exists    // The number or the name is already in use.
  | conflict  // The change doesn't fit with the records or the approved cross-references.
  | limit     // The command is over one of the server's sizes or quotas.
  | down      // The server couldn't do it just now, and nothing has changed.
  | unsure    // The server couldn't tell whether the change was saved.

pub data Rejection { code: Code, detail: Text }

pub fn Rejection.new(code: Code, detail: Str) -> Rejection { Rejection { code, detail } }
