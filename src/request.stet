// Reads requests. Each is one datagram of text, whose first line is `TOKEN COMMAND ARGUMENTS`.

pub type Command = now | report | count | section | compare | top | risers | where

// The parts that every request has. `body` is whatever follows the first line. It and the arguments
// may be any bytes, so that a caller with a token can be told what's wrong with them.
pub data Request { token: Str, command: Command?, arguments: List<[u8]>, body: [u8] }

pub fn parse(datagram: [u8]) -> Request? {
  spec head = datagram.cut('\n').0.word_list()
  claim (result is not none) == (head.size > 0 and head[0].utf8() is not none)
  claim if result is some(asked) {
    asked.arguments.size == max(head.size - 2, 0)
      and asked.token == head[0]
      and (every command: Command {
        (asked.command == command) == (head.size > 1 and head[1] == command.name)
      })
      and every at, argument in asked.arguments { argument == head[2 + at] }
      and asked.body == (datagram.cut('\n').1 else [])
  }

  (first_line, body) = datagram.cut('\n')
  words = first_line.words().list()
  Request {
    token: try words.first()?.utf8(),
    command: if words.get(1)?.utf8() is some(name) { Command.from_name(name) } else { none },
    arguments: copy words[min(2, words.size)..],
    body: body else [],
  }
}
