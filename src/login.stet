// Decides which restaurant a connection may edit.
import net
import server/auth_throttle
import server/config
import ./names { Name }
import ./rejection { Rejection }

// Only `log_in` makes one. Tokens can't change while the server runs, so it never goes stale.
pub check Owner { pub restaurant: Name }

// Each token is listed under the name of its restaurant.
pub fn read_tokens() -> config.Tokens {
  tokens = config.tokens_from_env("OWNER_TOKENS")
  if tokens.names().any(name => Name.of(name) is none) {
    fail config.exit_error(2, "OWNER_TOKENS: a restaurant's name is 1 to 64 of a-z, 0-9 and -")
  }

  tokens
}

pub fn log_in(socket: net.Conn, token: Str, tokens: config.Tokens) -> Owner {
  match auth_throttle.verify_token_text(socket, token, tokens) {
    :valid(name) => Owner { restaurant: Name.of(name) else panic("read_tokens checked the names") }
    :invalid => fail Rejection(:token, "that token is wrong")
    :try_later => fail Rejection(:try_later, "too many wrong tokens came from this address")
  }
}
