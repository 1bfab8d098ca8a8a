// Who a client is. The operator gives each one a name and a token, in the variable TOKENS.
import net
import server/auth_throttle
import server/config
import ./refusal { Refusal }
import ./terms { Name }

const bank_name = "bank"  // Every other name is a pantry's.

pub type Caller = bank | pantry(Name)

// Whether a client may see this pantry's claims and notices.
pub spec fn may_see(caller: Caller, pantry: Name) -> Bool {
  caller is :bank or caller == :pantry(pantry)
}

pub fn read_tokens() -> config.Tokens {
  tokens = config.tokens_from_env("TOKENS")
  if not tokens.has(bank_name) { fail config.invalid("TOKENS", "it has no token named bank") }
  if tokens.names().any(name => Name.of(name) is none) {
    fail config.invalid(
      "TOKENS",
      "a name is up to 64 letters, digits, dots, dashes and underscores",
    )
  }

  tokens
}

pub fn identify(socket: net.Conn, token: Str, tokens: config.Tokens) -> Caller {
  // A client is whoever its token belongs to, and only the name `bank` is the food bank.
  claim before auth_throttle.verify_token_text(_, checked, _) { checked == token }
  claim if succeeds {
    any auth_throttle.verify_token_text returned :valid(owner) {
      match result {
        :bank => owner == "bank"
        :pantry(pantry) => owner == pantry and owner != "bank"
      }
    }
  }

  match auth_throttle.verify_token_text(socket, token, tokens) {
    :valid(name) if name == bank_name => :bank
    :valid(name) => :pantry(Name.of(name) else panic("read_tokens checked the names"))
    :invalid => fail Refusal.bad_token
    :try_later => fail Refusal.try_later
  }
}
