// What the scenes share: their hosts' names, and the ways to talk to the server.
import server/scenarios { write_bytes }

pub const regions = ["eu1", "eu2", "us1"]

pub const ten_hosts = ["h0", "h1", "h2", "h3", "h4", "h5", "h6", "h7", "h8", "h9"]

pub fn token(caller: Str) -> Text { "{caller}-0123456789abcdef" }

pub fn tokens(callers: [Str]) -> Text {
  callers.map(caller => "{caller}:{token(caller)}").join(",")
}

pub fn minutes_ago(count: Int) -> Int { Clock.now().seconds() / 60 - count }

// Returns the options that ask about the last finished minute, and the first line of such an
// answer.
pub fn last_minute() -> (Text, Text) {
  last = minutes_ago(1)
  ("minutes=1 until={last}", "ok minutes {last} {last}")
}

pub fn send_raw(caller: Str, datagram: [u8]) -> Text {
  write_bytes(caller, datagram, 100ms).bytes().utf8_lossy()
}

pub fn send(caller: Str, request: Str) -> Text { send_raw(caller, "{token(caller)} {request}") }

// Sends a report, which has to be counted. `rest` begins with its total and its cutoff.
pub fn report(host: Str, age: Int, rest: Str) {
  expect send(host, "report {minutes_ago(age)} {rest}\nend\n") == "ok counted {minutes_ago(age)}\n"
}

// Returns an answer's lines, from `ok minutes` up to the one before `end`.
pub fn ask(question: Str) -> List<Text> {
  text = send("ann", question)
  expect text.starts_with("ok minutes ") and text.ends_with("\nend\n")
  text.trim_suffix("\nend\n").split('\n').map(line => copy line)
}

pub fn number(word: Str) -> Int { word.to_int() else panic("{word} isn't a number") }
