// Finds out who is on a connection, from the token in its first line.
import settings
import server/auth
import server/auth_throttle
import server/config
import server/listener
import ./refusal { Violation }
import ./terms { Name }
import ./words

const max_line_size = "HELLO ".size + 16_384  // for the longest token that `config` accepts

// Only this module can make these, so whoever holds one has shown the token for it.
pub check Shop {}
pub check Customer { pub name: Name }

pub type Caller = shop(Shop) | customer(Customer)

// Whose token it is. The throttle can't pass on a Caller, since a `check` can't be kept.
type Holder = shop | customer(Name)

pub type Tokens { shop: config.Tokens, customers: config.Tokens }

pub fn read_tokens() -> Tokens {
  shop = config.token_from_env("SHOP_TOKEN", "shop")
  customers = config.tokens_from_env("CUSTOMER_TOKENS")
  if customers.overlaps(shop) {
    fail settings.invalid("CUSTOMER_TOKENS", "has the shop's token")
  }

  if customers.names().any(name => Name.of(name) is none) {
    fail settings.invalid("CUSTOMER_TOKENS", "a name has to be 1 to 64 of A-Z a-z 0-9 - _ .")
  }

  Tokens { shop, customers }
}

pub fn read_hello(edit connection: listener.Connection, tokens: Tokens) -> Caller {
  // A caller is the shop only by the shop's token, and a customer only by that customer's.
  claim if succeeds {
    any auth.verify_token_text(_, known) returned some(proof) {
      match result {
        :shop(_) => identical(known, tokens.shop)
        :customer(customer) => identical(known, tokens.customers) and customer.name == proof.id
      }
    }
  }

  connection.mark_idle()
  line = connection.read_line(max_line_size)
  some(("HELLO", token)) = words.first_and_rest(line) else fail Violation.bad_command

  // Looking in both lists is one try, or a right token would count as a wrong one for the other.
  source = auth_throttle.from_conn(connection.socket).unless_long_token_text(token)
  match auth_throttle.attempt(source, () => holder_of(token, tokens)) {
    :valid(:shop) => :shop(Shop {})
    :valid(:customer(name)) => :customer(Customer { name })
    :invalid => fail Violation.bad_token
    :try_later => fail Violation.too_many_tries
  }
}

fn holder_of(token: Str, tokens: Tokens) -> Holder? {
  if auth.verify_token_text(token, tokens.shop) is not none { return :shop }
  name = (try auth.verify_token_text(token, tokens.customers)).id
  :customer(Name.of(name) else panic("names are checked at startup"))
}
