// Reads requests. Each is one datagram of text, whose first line is `TOKEN COMMAND ARGUMENTS`.

pub type Command = now | report | count | compare | top | risers

// The parts that every request has. `body` is whatever follows the first line.
pub data Request { token: Str, command: Command?, arguments: List<Str>, body: [u8] }

pub fn parse(datagram: [u8]) -> Request? {
  claim if result is some(asked) {
    (head, tail) = datagram.cut('\n')
    words = head.word_list()
    words.size == 2 + asked.arguments.size
      and asked.token == words[0]
      and every at, argument in asked.arguments { argument == words[2 + at] }
      and asked.body == (tail else [])
  }

  (first_line, body) = datagram.cut('\n')
  words = (try first_line.utf8()).words().list()
  [token, name, ..] = words[..] else return none
  Request {
    token,
    command: Command.from_name(name),
    arguments: copy words[2..],
    body: body else [],
  }
}
