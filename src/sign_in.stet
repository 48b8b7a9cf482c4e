// Finds out who is on a connection, from the token in its first line.
import settings
import server/auth_throttle
import server/config
import server/listener
import ./refusal { Violation }
import ./terms { Name }
import ./words

const max_line_size = 1024

// Only this module can make these, so whoever holds one has shown the token for it.
pub check Shop {}
pub check Customer { pub name: Name }

pub type Caller = shop(Shop) | customer(Customer)

pub type Tokens { shop: config.Tokens, customers: config.Tokens }

pub fn read_tokens() -> Tokens {
  shop = config.token_from_env("SHOP_TOKEN", "shop")
  customers = config.tokens_from_env("CUSTOMER_TOKENS")
  if customers.overlaps(shop) {
    fail settings.invalid("CUSTOMER_TOKENS", "has the shop's token")
  }

  if customers.names().any(name => Name.of(name) is none) {
    fail settings.invalid("CUSTOMER_TOKENS", "a name has to be 1 to 64 of A-Z a-z 0-9 - _ .")
  }

  Tokens { shop, customers }
}

pub fn read_hello(edit connection: listener.Connection, tokens: Tokens) -> Caller {
  // A caller is the shop only by the shop's token, and a customer only by that customer's.
  claim if succeeds {
    any auth_throttle.verify_token_text(_, _, known) returned :valid(holder) {
      match result {
        :shop(_) => identical(known, tokens.shop)
        :customer(customer) => identical(known, tokens.customers) and customer.name == holder
      }
    }
  }

  connection.mark_idle()
  line = connection.read_line(max_line_size)
  ["HELLO", token] = words.split(line) else fail Violation.bad_command
  if holder_of(token, tokens.customers, connection) is some(name) {
    return :customer(Customer { name: Name.of(name) else panic("names are checked at startup") })
  }

  if holder_of(token, tokens.shop, connection) is none { fail Violation.bad_token }
  :shop(Shop {})
}

fn holder_of(token: Str, tokens: config.Tokens, connection: listener.Connection) -> Text? {
  match auth_throttle.verify_token_text(connection.socket, token, tokens) {
    :valid(name) => name
    :invalid => none
    :try_later => fail Violation.too_many_tries
  }
}
