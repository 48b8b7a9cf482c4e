// Finds out who is on a connection, from the token in its first line.
import server/auth_throttle
import server/config
import server/listener
import ./refusal { Violation }
import ./words

const max_line_size = 1024

// Only this module can make one, so whoever holds it has shown the shop's token.
pub check Shop {}

pub type Tokens { shop: config.Tokens }

pub fn read_tokens() -> Tokens { Tokens { shop: config.token_from_env("SHOP_TOKEN", "shop") } }

pub fn read_hello(edit connection: listener.Connection, tokens: Tokens) -> Shop {
  connection.mark_idle()
  line = connection.read_line(max_line_size)
  ["HELLO", token] = words.split(line) else fail Violation.bad_command
  match auth_throttle.verify_token_text(connection.socket, token, tokens.shop) {
    :valid(_) => Shop {}
    :invalid => fail Violation.bad_token
    :try_later => fail Violation.too_many_tries
  }
}
