// Who may call. Hosts send reports and operators ask questions, each with a token of their own.
import server/auth
import server/config

// A datagram's sender can be forged, so guesses can't be limited by address. Instead, a token that
// is short enough to guess is never accepted.
pub const min_token_size = 16

pub type Caller = host(Text) | operator
pub type Access { hosts: config.Tokens, operators: config.Tokens }

pub fn from_environment() -> Access {
  hosts = config.tokens_from_env("HOST_TOKENS")
  operators = config.tokens_from_env("OPERATOR_TOKENS")
  if hosts.overlaps(operators) {
    fail config.exit_error(2, "a host and an operator share a token")
  }

  Access { hosts, operators }
}

// The hosts that are expected to report, in order of name.
pub fn Access.fleet(self) -> List<Text> { @hosts.names() }

pub fn Access.identify(self, token: Str) -> Caller? {
  // A host is the one that HOST_TOKENS names for this token, and an operator is in OPERATOR_TOKENS.
  claim if result is some(:host(name)) {
    any auth.verify_token_text(text, all) returned some(host) {
      text == token and identical(all, @hosts) and host.subject == name
    }
  }

  claim if result is some(:operator) {
    any auth.verify_token_text(text, all) returned some(_) {
      text == token and identical(all, @operators)
    }
  }

  if token.size < min_token_size { return none }
  if auth.verify_token_text(token, @hosts) is some(host) { return :host(host.subject) }
  if auth.verify_token_text(token, @operators) is none { none } else { :operator }
}
