// Who may sign in.
import net
import settings
import server/auth_throttle
import server/config
import ./rejection { Rejection }

pub type Staff { tokens: config.Tokens }

// Only `sign_in` makes one, and every change to the store needs one.
pub type Cataloger { pub readonly name: Text }

// Without CATALOGERS nobody can sign in, so the catalog can only be searched.
pub fn load() -> Staff {
  if not settings.has("CATALOGERS") { return Staff { tokens: config.empty_tokens() } }
  Staff { tokens: config.tokens_from_env("CATALOGERS") }
}

pub fn Staff.sign_in(self, socket: net.Conn, token: Str) -> Cataloger {
  match auth_throttle.verify_token_text(socket, token, @tokens) {
    :valid(name) => Cataloger { name }
    :invalid => fail Rejection(:token, "nobody has that token")
    :try_later => fail Rejection(:token, "there have been too many tries")
  }
}
