// Reads requests. Each is one datagram of text, whose first line is `TOKEN COMMAND ARGUMENTS`.

pub type Command = now | report | count | compare | top | risers

// The parts that every request has. `body` is whatever follows the first line.
pub data Request { token: Str, command: Command?, arguments: List<Str>, body: [u8] }

pub fn parse(datagram: [u8]) -> Request? {
  (first_line, body) = datagram.cut('\n')
  words = (try first_line.utf8()).words().list()
  [token, name, ..] = words[..] else return none
  Request {
    token,
    command: Command.from_name(name),
    arguments: copy words[2..],
    body: body else [],
  }
}
