// Who may sign in, and who may approve cross-references.
import net
import settings
import server/auth_throttle
import server/config
import ./rejection { Rejection }

pub type Staff { tokens: config.Tokens, approvers: List<Text> }

// Only `sign_in` makes one, and every change to the store needs one.
pub type Cataloger { pub readonly name: Text, pub readonly is_approver: Bool }

// Without CATALOGERS nobody can sign in, so the catalog can only be searched.
pub fn load(approvers: List<Text>) -> Staff {
  tokens = if settings.has("CATALOGERS") {
    config.tokens_from_env("CATALOGERS")
  } else {
    config.empty_tokens()
  }

  if not approvers.all(name => tokens.has(name)) {
    fail config.exit_error(2, "each --approver has to be one of the CATALOGERS")
  }

  Staff { tokens, approvers }
}

pub fn Staff.sign_in(self, socket: net.Conn, token: Str) -> Cataloger {
  match auth_throttle.verify_token_text(socket, token, @tokens) {
    :valid(name) => Cataloger { name, is_approver: @approvers.has(name) }
    :invalid => fail Rejection(:token, "nobody has that token")
    :try_later => fail Rejection(:token, "there have been too many tries")
  }
}
