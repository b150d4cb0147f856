// Who may call. Hosts send reports and operators ask questions, each with a token of their own.
import json
import settings
import server/auth
import server/config

// A datagram's sender can be forged, so guesses can't be limited by address. Instead, a token that
// is short enough to guess is never accepted.
pub const min_token_size = 16

pub type Caller = host(Text) | operator
pub type Access { hosts: config.Tokens, operators: config.Tokens }

pub fn from_environment() -> Access {
  hosts = read_tokens("HOST_TOKENS")
  operators = read_tokens("OPERATOR_TOKENS")
  if hosts.overlaps(operators) {
    fail config.exit_error(2, "a host and an operator share a token")
  }

  Access { hosts, operators }
}

// The library takes tokens that no request could use, and keeps only their hashes. So the setting
// itself has to be checked.
fn read_tokens(name: Literal) -> config.Tokens {
  tokens = config.tokens_from_env(name)
  if settings.secret(name) is some(setting) and lists_usable_tokens(setting.expose()) {
    return tokens
  }

  fail config.exit_error(
    2,
    "{name}: put commas between callers, and give each a token of at least {min_token_size} bytes, with no space or colon",
  )
}

// A second colon in a pair may mean that a comma is missing, and so the next caller would be lost.
fn lists_usable_tokens(setting: Str) -> Bool {
  if json.try_decode<Map<Text, Text>>(setting) is some(names) {
    return names.all((token, _) => is_usable(token))
  }

  setting.split(',').all(pair => pair.split(':').list()[..] is [_, token] and is_usable(token))
}

// A request's token is its first word.
fn is_usable(token: Str) -> Bool {
  token.size >= min_token_size and token.words().first() == token
}

// The hosts that are expected to report, in order of name.
pub fn Access.fleet(self) -> List<Text> { @hosts.names() }

pub fn Access.identify(self, token: Str) -> Caller? {
  // A host is the one that HOST_TOKENS names for this token, and an operator is in OPERATOR_TOKENS.
  claim if result is some(:host(name)) {
    any auth.verify_token_text(text, all) returned some(host) {
      text == token and identical(all, @hosts) and host.subject == name
    }
  }

  claim if result is some(:operator) {
    any auth.verify_token_text(text, all) returned some(_) {
      text == token and identical(all, @operators)
    }
  }

  if token.size < min_token_size { return none }
  if auth.verify_token_text(token, @hosts) is some(host) { return :host(host.subject) }
  if auth.verify_token_text(token, @operators) is none { none } else { :operator }
}
