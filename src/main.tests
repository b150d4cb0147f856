// These tests run the real main on a simulated network and clock.
import json
import tasks
import server/scenarios {
  checkpoint, kill, move_clock, send_sigterm, start, start_command, udp_connect_to, write_bytes,
}
import ./model { Fact, ListSize, Model, Section, Traffic, exact_ranking, fleet, history, site }
import ./request { Command }

with scenarios

fn token(caller: Str) -> Text { "{caller}-0123456789abcdef" }

fn tokens(callers: [Str]) -> Text { callers.map(caller => "{caller}:{token(caller)}").join(",") }

const regions = ["eu1", "eu2", "us1"]

// Each of these hosts has a token, and ann is an operator. An option that is NAME=VALUE replaces
// that environment variable.
fn settings(hosts: [Str], options: [Str]) -> List<Text> {
  variables: List<Text> = ["HOST_TOKENS={tokens(hosts)}", "OPERATOR_TOKENS={tokens(["ann"])}"]
  variables + options.map(option => copy option)
}

// Starts the server, and gives each host, ann and a stranger a socket of that name.
fn with_fleet(hosts: [Str], options: [Str] = [], scenario: fn()) {
  scenarios.run(main, settings: settings(hosts, ["--listen", "127.0.0.1:8090"] + options), () => {
    for caller in hosts + ["ann", "stranger"] { udp_connect_to(caller, 8090) }
    scenario()
  })
}

fn send_raw(caller: Str, datagram: [u8]) -> Text {
  write_bytes(caller, datagram, 100ms).bytes().utf8_lossy()
}

fn send(caller: Str, request: Str) -> Text { send_raw(caller, "{token(caller)} {request}") }

fn minutes_ago(count: Int) -> Int { Clock.now().seconds() / 60 - count }

// Returns the options that ask about the last finished minute, and the first line of such an
// answer.
fn last_minute() -> (Text, Text) {
  last = minutes_ago(1)
  ("minutes=1 until={last}", "ok minutes {last} {last}")
}

// Sends a report, which has to be counted. `rest` begins with its total and its cutoff.
fn report(host: Str, age: Int, rest: Str) {
  expect send(host, "report {minutes_ago(age)} {rest}\nend\n") == "ok counted {minutes_ago(age)}\n"
}

// Returns an answer's lines, from `ok minutes` up to the one before `end`.
fn ask(question: Str) -> List<Text> {
  text = send("ann", question)
  expect text.starts_with("ok minutes ") and text.ends_with("\nend\n")
  text.trim_suffix("\nend\n").split('\n').map(line => copy line)
}

test "hosts and operators can ask which minute it is" {
  with_fleet(fleet, () => {
    expect send("web1", "now") == "ok now {Clock.now().seconds() / 60}\n"
    expect send("ann", "now\r\n") == "ok now {Clock.now().seconds() / 60}\n"
    expect send("ann", "now please").starts_with("error bad_arguments ")
    expect send("ann", "dance").starts_with("error unknown_command ")
  })
}

test "a caller is told why its request is refused, even if that isn't UTF-8 or has no command" {
  with_fleet(fleet, () => {
    latin1 = concat(["{token("ann")} count /caf", [0xe9]])
    expect send_raw("ann", latin1).starts_with("error bad_path ")
    expect send("web1", "\nnow").starts_with("error unknown_command ")
  })
}

test "a stranger gets at most a short refusal" {
  with_fleet(fleet, () => {
    expect send("stranger", "now") == "error bad_token\n"
    expect send_raw("stranger", "easy-to-guess now") == "error bad_token\n"
    expect send_raw("stranger", "x now") == ""
    expect send_raw("stranger", "error bad_token\n") == ""
    expect send_raw("stranger", "500 some other server didn't understand\n") == ""
    expect send_raw("stranger", [0xff, 0, 1]) == ""
  })
}

test "only an operator can tell what another host reported, and no refusal repeats a token" {
  var heard = List<List<Text>>()
  for list in ["0 0", "900 7\n800 /private"] {
    with_fleet(fleet, ["--paths", "1", "--host-paths", "1"], () => {
      report("web1", age: 1, list)
      own = "report {minutes_ago(1)} 5 0\n5 /a\nend"
      requests = [
        "now",
        "top",
        "risers",
        "count /private",
        "section /private",
        "compare /private /a",
        "where /private",
        "top hosts=nobody",
        "dance",
        own,
        own,
      ]
      heard.push(["web2", "stranger"].flat_map(caller => requests.map(each => send(caller, each))))
    })
  }

  expect heard[0] == heard[1] and not heard[0].any(text => text.contains(token("")))
}

// Starts the server with settings that it may refuse, and runs the scenario unless it does.
fn starts_with(variables: [Str], flags: Str = "", scenario: fn()) -> Bool {
  var has_started = false
  scenarios.run(main, autostart: false, settings: settings(["web1"], variables), () => {
    server = start_command("--listen 127.0.0.1:8090 {flags}")
    scenarios.wait(1s)
    if server.exit_code() is some(code) {
      expect code == 2 and not server.stderr().contains("0123456")
    } else {
      has_started = true
      udp_connect_to("ann", 8090)
      scenario()
    }
  })

  has_started
}

test "the server doesn't start if a comma is missing, or a token could never be used" {
  wrong = each(
    "web1:{token("web1")} web2:{token("web2")}",
    "web1:{token("web1")};web2:{token("web2")}",
    "web1:0123456789abcde",
    "web1:0123456789 abcdef",
    `{"0123456789abcde":"web1"}`,
  )
  expect not starts_with(["HOST_TOKENS={wrong}"], () => {})
  expect not starts_with(["HOST_TOKENS={tokens(["web3"])}", "OPERATOR_TOKENS={wrong}"], () => {})
}

table Mark  | text: Str {
  nothing   | ""
  comma     | ","
  space     | " "
  tab       | "\t"
  semicolon | ";"
  colon     | ":"
  bar       | "|"
  accent    | "é"
}

// The second of three callers has a token of about the shortest size, with a mark inside or after.
test "if the server starts, every caller that was listed can call, and every host is in the fleet" {
  are_hosts = each(true, false)
  is_json = each(false, true)
  inside = each(Mark.all)
  between = if is_json or inside != :nothing { Mark.comma } else { each(Mark.all) }
  odd = "0123456{inside.text}".pad_end(each(15, 16), 'x')
  listed = if is_json {
    json.encode(Map.of_pairs([(token("a"), "a"), (odd, "b"), (token("c"), "c")]))
  } else {
    "a:{token("a")},b:{odd}{between.text}c:{token("c")}"
  }

  variable = if are_hosts { "HOST_TOKENS" } else { "OPERATOR_TOKENS" }
  has_started = starts_with(["{variable}={listed}"], () => {
    for each_token in [token("a"), odd, token("c")] {
      expect send_raw("ann", "{each_token} now").starts_with("ok now ")
    }

    if are_hosts { expect ask("top")[2] == "missing a:5 b:5 c:5" }
  })

  is_plain =
    inside is :nothing | :semicolon | :bar | :accent or (is_json and inside is :comma | :colon)
  expect has_started == (odd.size >= 16 and is_plain and between == :comma)
}

test "--host-paths is from 0 to 1,000" {
  paths = each(-1, 0, 1000, 1001)
  expect starts_with([], "--host-paths {paths}", () => {}) == (0 <= paths <= 1000)
}

test "SIGTERM stops the server cleanly" {
  with_fleet(fleet, () => {
    since = checkpoint()
    send_sigterm()
    expect since.exit_codes() == [0]
  })
}

test "a path's count has bounds, and comes with the hosts that failed to report" {
  with_fleet(fleet, () => {
    report("web1", age: 2, "30 0\n30 /a")
    report("web1", age: 1, "100 10\n60 /a")
    report("web2", age: 1, "50 7\n40 /b")
    expect send("ann", "count /a minutes=2") == """
      ok minutes {minutes_ago(2)} {minutes_ago(1)}
      requests 180
      missing web2:1 web3:2
      count 90 97 /a
      end

      """
    expect ask("count /unlisted").last() == "count 0 17 /unlisted"
    expect ask("count /a minutes=1 until={minutes_ago(2)}").last() == "count 30 30 /a"
  })
}

test "a path's query string is part of it" {
  with_fleet(["web1", "web2"], () => {
    last = minutes_ago(1)
    report("web1", age: 1, "10 0\n7 /s?q=é\n3 /s")
    expect send("ann", "count /s?q=é minutes=1 until={last}")
      == "ok minutes {last} {last}\nrequests 10\nmissing web2:1\ncount 7 7 /s?q=é\nend\n"
  })
}

// Paths that would be confused if any were cut, decoded or tidied.
fn lookalike_paths() -> List<Text> {
  ascii = List.filled_by(94, at => "{Char(u8(33 + at))}")
  var paths: List<Text> = ["/a", "/ab", "/%61", "/b/../a", "end", "minutes=1", "http://site/a"]
  for mark in ascii + ["é", "É", "e\u{301}", "\u{a0}", "\u{feff}", "😀"] {
    for path in [mark, "{mark}/a", "/a{mark}", "/a{mark}b", "/a{mark}{mark}b"] {
      paths.push_unique(path)
    }
  }

  paths + ["/".repeat(1023), "/".repeat(1024)]
}

test "each path that was reported has its own count, and is printed as it was sent" {
  paths = lookalike_paths()
  lines = List.filled_by(paths.size, at => "{at + 1} {paths[at]}")
  with_fleet(fleet, ["--host-paths", "1000"], () => {
    report("web1", age: 1, "{paths.size * (paths.size + 1) / 2} 0\n{lines.join("\n")}")
    leaders = ask("top limit=1000")
    for at, path in paths {
      row = "{at + 1} {lines[at]}"
      expect ask("count {path}")[3..] == ["count {row}"]
      expect ask("compare {path} {path}")[3..] == ["count {row}", "count {row}", "order overlap"]
      expect ask("where {path}")[3..] == ["1 certain {at + 1} {at + 1} web1", "others 0 0"]
      expect leaders.has("{paths.size - at} certain {row}")

      inside = List.filled_by(paths.size, other => {
        if paths[other].bytes.first_items(path.size) == path.bytes { other + 1 } else { 0 }
      })

      expect ask("section {path}")[3..] == ["section {inside.sum()} {inside.sum()} {path}"]
    }
  })
}

test "paths that look alike have their own rows, and a direction mark gets a report refused" {
  with_fleet(fleet, () => {
    report("web1", age: 1, "6 0\n3 /home\n2 /home\u{200b}\n1 /home\u{a0}")
    expect ask("top")[3..] == [
      "1 certain 3 3 /home",
      "2 certain 2 2 /home\u{200b}",
      "3 certain 1 1 /home\u{a0}",
      "others 0 0",
    ]
    expect send("web2", "report {minutes_ago(1)} 1 0\n1 /home\u{200f}\nend")
      .starts_with("error bad_path ")
  })
}

test "the window slides, and a clock that was wrong for a while loses nothing" {
  with_fleet(fleet, () => {
    report("web1", age: 1, "30 0\n30 /a")
    move_clock(4m)
    expect ask("count /a").last() == "count 30 30 /a"
    move_clock(1m)
    expect ask("count /a").last() == "count 0 0 /a"
    move_clock(1000h)
    expect ask("count /a minutes=120").last() == "count 0 0 /a"
    move_clock(-1000h)
    expect ask("count /a minutes=120").last() == "count 30 30 /a"
  })
}

test "while only the server's clock is wrong, reports are refused and nothing is lost" {
  (error, reason) = each((1000h, "too_old"), (-1000h, "in_future"))
  with_fleet(fleet, () => {
    report("web1", age: 1, "30 0\n30 /a")
    request = "report {minutes_ago(1)} 5 0\n5 /a\nend"
    move_clock(error)
    expect send("web2", request).starts_with("error {reason} ")
    move_clock(-error)
    expect send("web1", "report {minutes_ago(1)} 30 0\n30 /a\nend").starts_with("ok duplicate ")
    expect send("web2", request).starts_with("ok counted ")
    expect ask("count /a minutes=1")[1..] == ["requests 35", "missing web3:1", "count 35 35 /a"]
    expect send("web1", request).starts_with("ok conflict ")
  })
}

test "a report that is dated by a wrong clock costs one minute, whose hosts are then named" {
  error = each(1000h, -1000h)
  with_fleet(fleet, ["--history", "4"], () => {
    for age in 1..=3 { report("web1", age, "30 0\n30 /a") }
    move_clock(error)
    report("web2", age: 2, "7 0\n7 /a")
    move_clock(-error)
    expect ask("count /a minutes=3")[1..]
      == ["requests 60", "missing web1:1 web2:3 web3:3", "count 60 60 /a"]
    report("web1", age: 2, "30 0\n30 /a")
    expect ask("count /a minutes=3")[1..]
      == ["requests 90", "missing web2:3 web3:3", "count 90 90 /a"]
  })
}

test "after the clock steps back, a report that had expired doesn't erase the newest minute" {
  with_fleet(fleet, ["--history", "4"], () => {
    stale = "report {minutes_ago(4)} 5 0\n5 /a\nend"
    expect send("web1", stale).starts_with("ok counted ")
    move_clock(2m)
    for host in fleet { report(host, age: 1, "30 0\n30 /a") }
    move_clock(-2m)
    expect send("web1", stale).starts_with("error too_old ")
    report("web1", age: 2, "1 0\n1 /a")
    move_clock(2m)
    expect ask("count /a minutes=1")[1..] == ["requests 90", "missing", "count 90 90 /a"]
  })
}

test "hosts that send at once, and send again, are each counted once" {
  with_fleet(fleet, () => {
    request = "report {minutes_ago(1)} 5 0\n5 /a\nend"
    for i in 0..6 { udp_connect_to("socket{i}", 8090) }
    replies = simulate(only: [], () => {
      tasks.map_index(6, i => send_raw("socket{i}", "{token("web{i % 3 + 1}")} {request}"))
    })

    expect replies.count(text => text.starts_with("ok counted ")) == 3
    expect replies.count(text => text.starts_with("ok duplicate ")) == 3
    expect ask("count /a minutes=1")[1..] == ["requests 15", "missing", "count 15 15 /a"]
  })
}

test "a report belongs to the host whose token it carries, wherever it comes from" {
  hosts = "HOST_TOKENS={tokens(["web3", "web1", "web2"])},web3:{token("spare")}"
  with_fleet(fleet, [hosts], () => {
    request = "report {minutes_ago(1)} 5 0\n5 /a\nend"
    expect send_raw("web1", "{token("spare")} {request}").starts_with("ok counted ")
    expect send_raw("web1", "{token("stranger")} {request}") == "error bad_token\n"
    expect send("web3", request).starts_with("ok duplicate ")
    expect ask("count /a minutes=1")[1..] == ["requests 5", "missing web1:1 web2:1", "count 5 5 /a"]
  })
}

test "after a restart, a host is named as missing until it sends its report again" {
  with_fleet(fleet, () => {
    report("web1", age: 1, "5 0\n5 /a")
    kill()
    start([])
    expect ask("count /a minutes=1")[2..] == ["missing web1:1 web2:1 web3:1", "count 0 0 /a"]
    report("web1", age: 1, "5 0\n5 /a")
    expect ask("count /a minutes=1")[2..] == ["missing web2:1 web3:1", "count 5 5 /a"]
  })
}

test "a host in conflict can be certain in where, and a restart forgets its conflict" {
  with_fleet(["web1", "web2"], ["--host-paths", "1"], () => {
    (scope, window) = last_minute()
    report("web1", age: 1, "10 0\n10 /x")
    report("web2", age: 1, "500 0\n500 /x")
    expect send("web1", "report {minutes_ago(1)} 900 0\n900 /x\nend").starts_with("ok conflict ")
    expect ask("where /x {scope}").join(" | ")
      == "{window} | requests 510 | missing web1:1 | conflicts 1 web1 | "
        + "1 certain 500 500 web2 | 2 certain 10 10 web1 | others 0 0"

    kill()
    start([])
    report("web1", age: 1, "900 0\n900 /x")
    expect ask("count /x {scope}").join(" | ")
      == "{window} | requests 900 | missing web2:1 | count 900 900 /x"
  })
}

test "a report that was dated ahead still counts when its minute really comes" {
  with_fleet(["web1"], () => {
    move_clock(1h)
    report("web1", age: 1, "500 0\n500 /old")
    (scope, window) = last_minute()
    move_clock(-1h)
    (early_scope, early_window) = last_minute()
    expect ask("top {early_scope}") == [early_window, "requests 0", "missing web1:1", "others 0 0"]

    move_clock(1h)
    rows = "1 certain 500 500 /old | others 0 0"
    expect ask("top {scope}").join(" | ") == "{window} | requests 500 | missing | {rows}"
    expect send("web1", "report {minutes_ago(1)} 7 0\n7 /new\nend").starts_with("ok conflict ")
    expect ask("top {scope}").join(" | ")
      == "{window} | requests 500 | missing web1:1 | conflicts 1 web1 | {rows}"
  })
}

test "a refused request says why, and leaves its host free to try again" {
  with_fleet(fleet, () => {
    last = minutes_ago(1)
    expect send("ann", "report {last} 0 0\nend").starts_with("error forbidden ")
    expect send("web1", "count /a").starts_with("error forbidden ")
    expect send("web1", "report {last} 0\nend").starts_with("error bad_arguments ")
    expect send("web1", "report {last + 2} 0 0\nend").starts_with("error in_future ")
    expect send("web1", "report {last - 120} 0 0\nend").starts_with("error too_old ")
    expect send("web1", "report {last} 4 0\n5 /a\nend").starts_with("error inconsistent ")
    expect send("ann", "count /a minutes=121").starts_with("error too_old ")
    for rest in ["", "/a /b", "/a minutes=0", "/a minutes=x", "/a hours=1"] {
      expect send("ann", "count {rest}").starts_with("error bad_arguments ")
    }

    report("web1", age: 1, "5 0\n5 /a")
  })
}

test "a question's second line is refused, and not ignored" {
  with_fleet(fleet, () => {
    expect send("ann", "top\nminutes=60").starts_with("error bad_arguments ")
    expect send("ann", "count /a\n minutes=60\n").starts_with("error bad_arguments ")
    expect send("ann", "top minutes=60\r\n\r\n").starts_with("ok minutes ")
  })
}

test "a request with a stray word anywhere after its command is refused" {
  with_fleet(fleet, ["--host-paths", "1"], () => {
    for command in Command.all {
      (caller, arguments) = match command {
        :now => ("ann", "")
        :report => ("web1", " {minutes_ago(1)} 5 0\n5 /a\nend")
        :count | :section => ("ann", " /a minutes=2")
        :compare => ("ann", " /a /b minutes=2")
        :top | :risers => ("ann", " limit=3 minutes=2")
        :where => ("ann", " /a limit=3 hosts=web1,web2 minutes=2")
      }

      for at in 0..=arguments.size {
        if arguments.get(at) is some(next) and not next.is_space() { continue }
        for gap in [" ", "\t", "\r", "\n", "\r\n", "\n\n"] {
          request = "{command.name}{arguments[..at]}{gap}stray{arguments[at..]}"
          expect send(caller, request).starts_with("error ")
        }
      }

      expect send(caller, "{command.name}{arguments}").starts_with("ok ")
    }
  })
}

test "one path is ahead of another only when their bounds don't even touch" {
  with_fleet(fleet, () => {
    report("web1", age: 1, "200 10\n41 /clear\n40 /touching\n30 /base")
    report("web2", age: 1, "50 10")
    expect ask("compare /clear /base")[2..]
      == ["missing web1:4 web2:4 web3:5", "count 41 51 /clear", "count 30 40 /base", "order ahead"]
    expect ask("compare /base /clear").last() == "order behind"
    expect ask("compare /touching /base").last() == "order overlap"
    expect ask("compare /base /base").last() == "order overlap"
    expect ask("compare /base /unlisted minutes=1").last() == "order ahead"
    expect send("ann", "compare /base").starts_with("error bad_arguments ")
  })
}

test "the leaders come with bounds, and say which places are certain" {
  with_fleet(fleet, () => {
    report("web1", age: 1, "1000 40\n500 /home\n200 /cart\n120 /search\n45 /help")
    report("web2", age: 1, "800 30\n400 /home\n100 /search")
    expect ask("top minutes=1")[1..] == [
      "requests 1800",
      "missing web3:1",
      "1 certain 900 900 /home",
      "2-3 unsure 220 220 /search",
      "2-3 unsure 200 230 /cart",
      "4+ unsure 45 75 /help",
      "others 0 70",
    ]
    expect ask("top limit=2")[4..] == ["2+ unsure 220 220 /search", "others 0 230"]
    expect send("ann", "top limit={each(0, 1001)}").starts_with("error bad_arguments ")
  })
}

test "a ranking has ten rows by default" {
  with_fleet(["web1", "web2"], () => {
    list = List.filled_by(12, at => "{at + 1} /p{at + 1}").join("\n")
    report("web1", age: 1, "78 0\n{list}")
    rows = List.filled_by(10, at => "{at + 1} certain {12 - at} {12 - at} /p{12 - at}")
    question = "{each("top", "risers")} minutes=1 until={minutes_ago(1)}"
    expect ask(question)[3..] == rows + ["others 0 2"]
  })
}

test "no leader is certain if a path that is on no list could be busier" {
  with_fleet(fleet, () => {
    for host in ["web1", "web2", "web3"] { report(host, age: 1, "19 9\n10 /{host}") }
    expect ask("top minutes=1 limit=1")[2..] == ["missing", "1+ unsure 10 28 /web1", "others 0 28"]
  })
}

test "with no reports there are no leaders, and every host is missing" {
  with_fleet(fleet, () => {
    expect ask("top")[1..] == ["requests 0", "missing web1:5 web2:5 web3:5", "others 0 0"]
  })
}

test "an answer that is too large is refused, and not cut short" {
  with_fleet(fleet, () => {
    for age in 1..=70 { report("web1", age, "1 0\n1 /{"{age}".pad_end(1000, 'x')}") }
    expect send("ann", "top minutes=99 limit=70").starts_with("error too_large ")
    expect ask("top minutes=99 limit=50").size == 54
  })
}

test "risers are ranked by how much they have surely grown" {
  with_fleet(fleet, () => {
    report("web1", age: 3, "1000 10\n500 /home\n300 /old")
    report("web1", age: 2, "1000 20\n510 /home\n200 /new")
    report("web2", age: 2, "0 0")
    expect ask("risers minutes=1")[1..] == [
      "requests 2000",
      "missing web2:1 web3:2",
      "1 certain 190 200 /new",
      "2+ unsure 10 10 /home",
      "3+ unsure -300 -280 /old",
      "others -10 20",
    ]
    expect ask("risers minutes=60 limit=1")[3] == "1 certain 1010 1010 /home"
    expect send("ann", "risers minutes={each(61, Int.max_value())}").starts_with("error too_old ")
  })
}

test "a second, different report isn't counted, and its host is told and is named in answers" {
  with_fleet(["web1", "web2"], () => {
    last = minutes_ago(1)
    resend = "report {last} 20 2\n  6 /b\n  10 /a\nend"
    top = "top minutes=1 until={last}"
    heading = "ok minutes {last} {last}\nrequests 25\nmissing"
    rows = "1 certain 11 11 /b\n2 certain 10 10 /a\nothers 0 2\nend\n"

    report("web1", age: 1, "20 2\n10 /a\n6 /b")
    report("web2", age: 1, "5 0\n5 /b")
    expect send("web1", resend) == "ok duplicate {last}\n"
    expect send("ann", top) == "{heading}\n{rows}"

    expect send("web1", "report {last} 20 2\n30 /a\nend").starts_with("error inconsistent ")
    expect send("ann", top) == "{heading}\n{rows}"

    expect send("web1", "report {last} 20 2\n6 /a\n10 /b\nend") == "ok conflict {last}\n"
    expect send("ann", top) == "{heading} web1:1\nconflicts 1 web1\n{rows}"

    expect send("web1", "report {last} 20 2\n10 /a\n6 /b\nend") == "ok duplicate {last}\n"
    expect send("web1", "report {last} 21 2\n10 /a\n6 /b\nend") == "ok conflict {last}\n"
    expect send("web1", "report {last} 20 3\n10 /a\n6 /b\nend") == "ok conflict {last}\n"
    expect send("ann", top) == "{heading} web1:1\nconflicts 1 web1\n{rows}"

    report("web2", age: 2, "4 0\n4 /b")
    expect send("ann", "count /b minutes=1 until={last - 1}")
      == "ok minutes {last - 1} {last - 1}\nrequests 4\nmissing web1:1\ncount 4 4 /b\nend\n"
    expect send("ann", "count /b minutes=2 until={last}") == """
      ok minutes {last - 1} {last}
      requests 29
      missing web1:2
      conflicts 1 web1
      count 15 15 /b
      end

      """
  })
}

test "an answer counts every conflict in both windows, and names the first three hosts" {
  hosts: [Str] = ["web1", "web2", "web3", "web4", "web5"]
  with_fleet(hosts, () => {
    last = minutes_ago(1)
    for host in hosts {
      report(host, age: 2, "1 0\n1 /a")
      report(host, age: 1, "3 0\n3 /a")
    }

    for host in ["web5", "web4", "web3", "web2"] {
      expect send(host, "report {last - 1} 0 0\nend") == "ok conflict {last - 1}\n"
    }

    expect send("web2", "report {last} 0 0\nend") == "ok conflict {last}\n"
    expect send("ann", "risers minutes=1 until={last}") == """
      ok minutes {last - 1} {last}
      requests 20
      missing web2:2 web3:1 web4:1 web5:1
      conflicts 5 web2 web3 web4
      1 certain 10 10 /a
      others 0 0
      end

      """
  })
}

// Returns a report's total and cutoff, and its lines. No two numbers below 48 give the same report.
fn small_report(index: Int) -> (Text, List<Text>) {
  var lines = List<Text>(), total = 0
  for (path, count) in [("/a", index % 4), ("/b", index / 4 % 4)] {
    if count == 3 { continue }
    lines.push("{count} {path}\n")
    total += count
  }

  (unlisted, cutoff) = [(1, 1), (2, 1), (2, 2)][index / 16]
  ("{total + unlisted} {cutoff}", lines)
}

// The server keeps only one path, so it can't tell by its counts.
test "of any two small reports, the second is a conflict unless it's the same as the first" {
  first = each(0..48)
  with_fleet(["web1"], ["--paths", "1"], () => {
    for second in 0..48 {
      minute = minutes_ago(second)
      (numbers, lines) = small_report(first)
      expect send("web1", "report {minute} {numbers}\n{lines.join("")}end")
        == "ok counted {minute}\n"
      question = "top minutes=1 until={minute}"
      before = send("ann", question)

      (later_numbers, later_lines) = small_report(second)
      later = "report  {minute}\t{later_numbers}\r\n {later_lines.reversed().join("\t0")}end\n"
      if first == second {
        expect send("web1", later) == "ok duplicate {minute}\n"
        expect send("ann", question) == before
      } else {
        expect send("web1", later) == "ok conflict {minute}\n"
        expect send("ann", question)
          == before.replace("missing\n", "missing web1:1\nconflicts 1 web1\n")
      }
    }
  })
}

test "of machines that share a token and send at once, one is counted and the others conflict" {
  with_fleet(["web1"], () => {
    last = minutes_ago(1)
    for i in 0..3 { udp_connect_to("socket{i}", 8090) }
    replies = simulate(only: [], () => {
      tasks.map_index(3, i => {
        send_raw("socket{i}", "{token("web1")} report {last} {i} 0\n{i} /a\nend")
      })
    })

    winner = replies.find("ok counted {last}\n") else panic("none was counted")
    expect replies.count(text => text == "ok conflict {last}\n") == 2
    expect ask("count /a minutes=1")[1..]
      == ["requests {winner}", "missing web1:1", "conflicts 1 web1", "count {winner} {winner} /a"]
  })
}

fn report_europe() {
  report("eu1", age: 1, "30 1\n10 /a\n6 /c\n6 /b\n2 /d")
  report("eu2", age: 1, "20 3\n12 /c\n4 /a")
}

test "a question about some of the hosts is answered from their own lists" {
  with_fleet(regions, ["--host-paths", "2"], () => {
    (scope, window) = last_minute()
    report_europe()
    expect ask("top {scope}").join(" | ")
      == "{window} | requests 50 | missing us1:1 | 1 certain 18 18 /c | "
        + "2 certain 14 14 /a | 3 certain 6 9 /b | 4+ unsure 2 5 /d | others 0 4"
    expect ask("top hosts=eu*,eu1 {scope}").join(" | ")
      == "{window} | requests 50 | missing | hosts 2 | "
        + "1-2 unsure 14 14 /a | 1-2 unsure 12 18 /c | 3+ unsure 6 9 /b | others 0 9"
    expect ask("count /c hosts=eu1,us1 {scope}").join(" | ")
      == "{window} | requests 30 | missing us1:1 | hosts 2 | count 0 6 /c"
    expect ask("compare /a /c hosts=eu1 {scope}").join(" | ")
      == "{window} | requests 30 | missing | hosts 1 | count 10 10 /a | count 0 6 /c | order ahead"
  })
}

test "a conflict in a path that wasn't kept still counts, but only if its host is chosen" {
  with_fleet(regions, ["--host-paths", "2"], () => {
    (scope, window) = last_minute()
    report_europe()
    report("us1", age: 1, "5 0\n5 /c")
    again = "report {minutes_ago(1)} 30 1\n10 /a\n6 /c\n6 /b\n3 /d\nend"
    expect send("eu1", again) == "ok conflict {minutes_ago(1)}\n"
    expect ask("count /a hosts=eu1 {scope}").join(" | ")
      == "{window} | requests 30 | missing eu1:1 | conflicts 1 eu1 | hosts 1 | count 10 10 /a"
    expect ask("count /a hosts=eu2 {scope}").join(" | ")
      == "{window} | requests 20 | missing | hosts 1 | count 4 4 /a"
  })
}

test "a list of hosts is refused if an item is empty or matches no host" {
  with_fleet(regions, ["--host-paths", "2"], () => {
    (scope, window) = last_minute()
    for list in ["eu", "eu1,ap*", "eu1 hosts=eu", "eu minutes=999"] {
      expect send("ann", "top hosts={list}").starts_with("error unknown_host ")
    }

    for option in ["hosts=eu1,", "hosts=", "hosts", "hosts=,eu1", "hosts=eu,,", "hosts=, hosts=*"] {
      expect send("ann", "top {option}").starts_with("error bad_arguments ")
    }

    expect send_raw("ann", concat(["{token("ann")} top hosts=", [0xff]]))
      .starts_with("error unknown_host ")
    expect send("ann", "top hosts=* minutes=121").starts_with("error too_old ")
    expect ask("top hosts=ap hosts=eu* hosts=us1 {scope}").join(" | ")
      == "{window} | requests 0 | missing us1:1 | hosts 1 | others 0 0"
    lines = ask("count hosts=eu1 {scope}")
    expect lines[0] == window
    expect lines.join(" | ").ends_with(" us1:1 | count 0 0 hosts=eu1")
  })
}

test "without --host-paths, a question that needs the hosts' own lists is refused" {
  with_fleet(fleet, () => {
    for question in [
      "top hosts=*",
      "risers paired=yes",
      "where /a",
      "count /a hosts=web1",
      "top hosts=nobody minutes=999",
    ] {
      expect send("ann", question).starts_with("error not_kept ")
    }
  })
}

test "paired risers leave out both reports of a pair if either is lost or in conflict" {
  with_fleet(regions, ["--host-paths", "2"], () => {
    last = minutes_ago(1)
    for host in ["eu1", "eu2", "us1"] {
      if host != "us1" { report(host, age: 4, "100 0\n100 /home") }
      report(host, age: 3, "100 0\n100 /home")
      for age in [2, 1] { report(host, age, "110 0\n100 /home\n10 /sale") }
    }

    window = "ok minutes {last - 3} {last}"
    expect ask("risers minutes=2 until={last}").join(" | ")
      == "{window} | requests 1160 | missing us1:1 | 1 certain 100 100 /home | "
        + "2 certain 60 60 /sale | others 0 0"
    expect ask("risers minutes=2 until={last} paired=yes").join(" | ")
      == "{window} | requests 1050 | missing us1:1 | pairs 5 6 | 1 certain 50 50 /sale | "
        + "2+ unsure 0 0 /home | others 0 0"

    expect send("eu2", "report {last} 0 0\nend") == "ok conflict {last}\n"
    expect ask("risers paired=yes hosts=eu* minutes=2 until={last}").join(" | ")
      == "{window} | requests 630 | missing eu2:1 | conflicts 1 eu2 | hosts 2 | pairs 3 4 | "
        + "1 certain 30 30 /sale | 2+ unsure 0 0 /home | others 0 0"
    expect send("ann", "risers paired=yes hosts=us1 minutes=1 until={last - 2}") == """
      ok minutes {last - 3} {last - 2}
      requests 0
      missing us1:1
      hosts 1
      pairs 0 1
      others 0 0
      end

      """
  })
}

test "only risers can be paired, and only by yes" {
  with_fleet(regions, ["--host-paths", "2"], () => {
    for command in ["top", "count /a", "compare /a /b", "where /a"] {
      expect send("ann", "{command} paired=yes").starts_with("error bad_arguments ")
    }

    for value in ["=1", "=no", "=YES", "=", "", "=yes,yes", "=no paired=yes", "=yes paired=no"] {
      expect send("ann", "risers paired{value}").starts_with("error bad_arguments ")
    }

    expect ask("risers paired=yes paired=yes")[3] == "pairs 0 15"
  })
}

// Each bit of `lost` is one of eight reports. The two minutes of a window differ, as do the hosts.
test "steady traffic never surely rises or falls in paired risers, whichever reports are lost" {
  lost = each(0..256)
  with_fleet(["web0", "web1"], ["--host-paths", "2"], () => {
    for at in 0..8 {
      if (lost >> at) % 2 == 1 { continue }
      busy = 100 * (1 + at % 4)
      report("web{at % 2}", age: 1 + at / 2, "{busy + 9} 0\n{busy} /a\n5 /b{at % 4}\n4 /c")
    }

    lines = ask("risers paired=yes minutes=2")
    used = [0, 1, 2, 3].count(at => (lost >> at) % 2 == 0 and (lost >> (at + 4)) % 2 == 0)
    expect lines[3] == "pairs {used} 4" and lines.size == 5 + used + min(used, 1)
    for line in lines[4..] {
      words = line.words().list()
      bounds = if words[0] == "others" { words[1..] } else { words[2..] }
      expect number(bounds[0]) <= 0 <= number(bounds[1])
    }
  })
}

test "where ranks the hosts that reported, by their requests for a path" {
  with_fleet(regions, ["--host-paths", "2"], () => {
    (scope, window) = last_minute()
    report_europe()
    expect ask("where /c {scope}").join(" | ")
      == "{window} | requests 50 | missing us1:1 | "
        + "1 certain 12 12 eu2 | 2+ unsure 0 6 eu1 | others 0 0"
    report("us1", age: 1, "5 0\n5 /c")
    expect ask("where /c limit=2 {scope}").join(" | ")
      == "{window} | requests 55 | missing | 1 certain 12 12 eu2 | 2+ unsure 5 5 us1 | others 0 6"
    expect ask("where /c hosts=us1 {scope}").join(" | ")
      == "{window} | requests 5 | missing | hosts 1 | 1 certain 5 5 us1 | others 0 0"
    expect send("eu1", "where /c").starts_with("error forbidden ")
    expect send("ann", each("where", "where /c limit=0")).starts_with("error bad_arguments ")
  })
}

test "where adds up each host's minutes, and shows a tie in order of name with neither ahead" {
  with_fleet(regions, ["--host-paths", "2"], () => {
    report("us1", age: 1, "7 0\n7 /a")
    report("eu2", age: 1, "3 0\n3 /a")
    report("eu2", age: 5, "4 0\n4 /a")
    report("eu1", age: 6, "9 0\n9 /a")
    expect send("us1", "report {minutes_ago(1)} 0 0\nend").starts_with("ok conflict ")
    expect ask("where /a")[1..].join(" | ")
      == "requests 14 | missing eu1:5 eu2:3 us1:5 | "
        + "conflicts 1 us1 | 1-2 unsure 7 7 eu2 | 1-2 unsure 7 7 us1 | others 0 0"
  })
}

test "--host-paths changes no other answer, even if paths are forgotten" (sent: [Traffic; 6]) {
  var heard = List<List<Text>>()
  for host_paths in ["0", "1", "1000"] {
    with_fleet(fleet, ["--paths", "2", "--host-paths", host_paths], () => {
      for at, traffic in sent {
        request = traffic.request(minutes_ago(1 + at % 2), is_rearranged: false)
        expect send(fleet[traffic.host], request).starts_with("ok ")
      }

      risers = "risers minutes=1 until={minutes_ago(1)}"
      questions = ["top", risers, "count /a", "section /a", "compare /b /c"]
      heard.push(questions.flat_map(each => copy ask(each)[1..]))
    })
  }

  expect heard[0] == heard[1] and heard[0] == heard[2]
}

test "a host that wasn't chosen changes no answer, even if it floods the merged minute" {
  var heard = List<List<Text>>()
  for has_flood in [false, true] {
    with_fleet(regions, ["--paths", "1", "--host-paths", "2"], () => {
      if has_flood {
        for age in [1, 2] { report("us1", age, "9000 500\n4000 /c\n3000 /x") }
        expect send("us1", "report {minutes_ago(1)} 0 0\nend").starts_with("ok conflict ")
      }

      report_europe()
      report("eu1", age: 2, "9 1\n8 /a")
      questions = [
        "top", "risers", "risers paired=yes", "count /c", "section /c", "compare /a /c", "where /c",
      ]
      scope = "hosts=eu* minutes=1 until={minutes_ago(1)}"
      heard.push(questions.flat_map(question => copy ask("{question} {scope}")[1..]))
    })
  }

  expect heard[0] == heard[1]
}

fn report_api_on_eu1() {
  report("eu1", age: 1, "100 0\n40 /api/users\n25 /api/orders\n20 /home\n10 /apiary\n5 /api")
}

test "a section is all the paths that start with its prefix, byte for byte" {
  with_fleet(regions, ["--host-paths", "10"], () => {
    (scope, window) = last_minute()
    report_api_on_eu1()
    report("eu2", age: 1, "50 0\n30 /api/users\n12 /home\n6 /API/users\n2 /api/*")
    for (question, line) in [
      ("section /api/", "section 97 97 /api/"),
      ("section /api", "section 112 112 /api"),
      ("section /", "section 150 150 /"),
      ("section /shop/", "section 0 0 /shop/"),
      ("section /api/*", "section 2 2 /api/*"),
      ("count /api/*", "count 2 2 /api/*"),
      ("count /api", "count 5 5 /api"),
    ] {
      expect ask("{question} {scope}").join(" | ")
        == "{window} | requests 150 | missing us1:1 | {line}"
    }

    expect ask("section /api/ hosts=eu2,us1 {scope}").join(" | ")
      == "{window} | requests 50 | missing us1:1 | hosts 2 | section 32 32 /api/"

    last = minutes_ago(1)
    report("eu1", age: 2, "9 0\n7 /api/orders\n2 /home")
    expect send("eu2", "report {last} 0 0\nend") == "ok conflict {last}\n"
    expect send("ann", "section /api/ minutes=2 until={last}") == """
      ok minutes {last - 1} {last}
      requests 159
      missing eu2:2 us1:2
      conflicts 1 eu2
      section 104 104 /api/
      end

      """
    expect send("ann", "section /api/") == send("ann", "section /api/ minutes=5 until={last}")
  })
}

test "a section is refused as a count is" {
  with_fleet(regions, ["--host-paths", "10"], () => {
    last = minutes_ago(1)
    scope = "minutes=1 until={last}"
    for (rest, reason) in [
      (" /api/ limit=3 {scope}", "bad_arguments"),
      (" /api/ paired=yes {scope}", "bad_arguments"),
      ("", "bad_arguments"),
      (" {"/".repeat(1025)} {scope}", "bad_path"),
      (" /api\u{1b} limit=3", "bad_path"),
      (" /api/ minutes=121 until={last}", "too_old"),
      (" /api/ until={last + 2}", "in_future"),
      (" /api/ minutes=121 hosts=ap*", "unknown_host"),
    ] {
      refusal = send("ann", "section{rest}")
      expect refusal.starts_with("error {reason} ") and refusal == send("ann", "count{rest}")
    }

    half_a_character = concat(["{token("ann")} section /caf", [0xc3]])
    expect send_raw("ann", half_a_character).starts_with("error bad_path ")
    expect send("eu1", "section /api/ {scope}").starts_with("error forbidden ")
  })
}

test "a section needs --host-paths only for hosts=" {
  with_fleet(regions, () => {
    (scope, window) = last_minute()
    report_api_on_eu1()
    expect ask("section /api/ {scope}").join(" | ")
      == "{window} | requests 100 | missing eu2:1 us1:1 | section 65 65 /api/"
    expect send("ann", "section /api/ hosts=eu1 minutes=1 until={minutes_ago(1)}")
      .starts_with("error not_kept ")
  })
}

// The 50 requests that weren't listed may have been for 25 paths of any section, at 2 each.
test "a section may have had all the requests that a host left out, and not just its cutoff" {
  with_fleet(["web1"], ["--host-paths", "10"], () => {
    report("web1", age: 1, "100 2\n30 /api/users\n20 /home")
    option = each("", "hosts=web1")
    expect ask("section /api/ {option}").last() == "section 30 80 /api/"
    expect ask("section /shop/ {option}").last() == "section 0 50 /shop/"
    expect ask("section / {option}").last() == "section 50 100 /"
  })
}

test "a section may have had all the requests that were forgotten, or dropped from a host's list" {
  (options, option) = each((["--paths", "2"], ""), (["--host-paths", "2"], "hosts=web1"))
  with_fleet(["web1"], options, () => {
    report("web1", age: 1, "62 0\n30 /api/a\n20 /home\n4 /api/b\n4 /api/c\n3 /api/d\n1 /help")
    expect ask("count /api/b {option}").last() == "count 0 4 /api/b"
    expect ask("section /api/ {option}").last() == "section 30 42 /api/"
  })
}

const ten_hosts = ["h0", "h1", "h2", "h3", "h4", "h5", "h6", "h7", "h8", "h9"]

// The lines for paths that no other host has.
fn own_paths(host: Str, paths: Size, count: Int) -> Text {
  List.filled_by(paths, at => "{count} /{host}/{at}").join("\n")
}

fn report_with_raised_cutoffs() {
  for host in ten_hosts {
    report(host, age: 1, "8000 3000\n2000 /home\n1000 /cart\n{own_paths(host, 1000, count: 2)}")
  }
}

// Reads the `LOWER UPPER` of a line that has to end with `path`.
fn bounds_in(line: Str, path: Str) -> (Int, Int) {
  [lower, upper, named] = line.words().list().last_items(3) else panic("a bad row")
  expect named == path
  (number(lower), number(upper))
}

test "a full minute keeps its busiest paths, even if the hosts have raised their cutoffs" {
  with_fleet(ten_hosts, () => {
    report_with_raised_cutoffs()
    top = ask("top minutes=1 limit=3")
    (home, cart) = (bounds_in(top[3], "/home"), bounds_in(top[4], "/cart"))
    expect top[1] == "requests 80000"
    expect 19_921 <= home.0 <= 20_000 and 9921 <= cart.0 <= 10_000
    expect bounds_in(ask("count /home minutes=1")[3], "/home") == home
    expect bounds_in(ask("count /cart minutes=1")[3], "/cart") == cart
    expect bounds_in(ask("section /home minutes=1")[3], "/home").0 == home.0
  })
}

test "raised cutoffs leave the busiest paths exact if the paths fit" {
  with_fleet(ten_hosts, ["--paths", "20000"], () => {
    report_with_raised_cutoffs()
    expect ask("count /home minutes=1")[3] == "count 20000 20000 /home"
    expect ask("count /cart minutes=1")[3] == "count 10000 10000 /cart"
  })
}

test "a path that every host lists below its cutoff outlasts paths that are each seen once" {
  hosts = ten_hosts[..5]
  with_fleet(hosts, ["--paths", "3"], () => {
    for host in hosts {
      report(host, age: 1, "100 55\n42 /home\n{own_paths(host, 3, count: 1)}")
    }

    count = ask("count /home minutes=1")
    (lower, upper) = bounds_in(count[3], "/home")
    expect count[1] == "requests 500" and 85 <= lower <= 210 <= upper
    expect bounds_in(ask("top minutes=1")[3], "/home") == (lower, upper)
  })
}

// Each of ten hosts has had 8% more for /home in the last five minutes. Five have yet to send the
// last of those.
fn report_with_five_hosts_late() {
  for at, host in ten_hosts {
    for age in 6..=11 { report(host, age, "1001 0\n1000 /home\n1 /rare") }
    for age in 1 + at / 5..=5 { report(host, age, "1082 0\n1080 /home\n2 /rare") }
  }
}

test "plain risers leave out the minute that hosts are still reporting" {
  with_fleet(ten_hosts, ["--host-paths", "5"], () => {
    report_with_five_hosts_late()
    last = minutes_ago(1)
    heading = "ok minutes {last - 10} {last - 1} | requests 103340 | missing"
    rows = "1 certain 3200 3200 /home | 2 certain 40 40 /rare | others 0 0"
    expect ask("risers").join(" | ") == "{heading} | {rows}"
    expect ask("risers hosts=*").join(" | ") == "{heading} | hosts 10 | {rows}"
  })
}

test "other questions, and risers with until or paired, take in the last finished minute" {
  with_fleet(ten_hosts, ["--host-paths", "5"], () => {
    report_with_five_hosts_late()
    last = minutes_ago(1)
    expect ask("risers until={last}").join(" | ")
      == "ok minutes {last - 9} {last} | requests 98740 | missing h5:1 h6:1 h7:1 h8:1 h9:1 | "
        + "1 certain 40 40 /rare | 2+ unsure -1400 -1400 /home | others 0 0"
    paired = ask("risers paired=yes")
    expect paired[0] == "ok minutes {last - 9} {last}"
    expect paired[3..5] == ["pairs 45 50", "1 certain 3600 3600 /home"]
    for question in ["top", "count /home", "where /home", "section /", "compare /home /rare"] {
      expect send("ann", question).starts_with("ok minutes {last - 4} {last}\n")
    }
  })
}

test "plain risers end at the last finished minute if they fit in the history only there" {
  (kept, minutes, first, end) =
    each((120, 59, 118, 1), (120, 60, 119, 0), (3, 1, 2, 1), (2, 1, 1, 0))
  with_fleet(fleet, ["--history", "{kept}"], () => {
    last = minutes_ago(1)
    expect send("ann", "risers minutes={minutes}")
      .starts_with("ok minutes {last - first} {last - end}\n")
    expect send("ann", "risers minutes=61").starts_with("error too_old ")
    expect send("ann", "risers minutes=60 until={last - 1}").starts_with("error too_old ")
  })
}

// Each bit of `late` is a host that has yet to send the last finished minute.
test "steady traffic doesn't move in plain risers, whichever hosts are still to report" {
  (late, minutes, option) = (each(0..8), each(1, 2), each("", "hosts=*"))
  with_fleet(fleet, ["--history", "5", "--host-paths", "1"], () => {
    for at, host in fleet {
      for age in 1 + (late >> at) % 2..=5 { report(host, age, "{at + 1} 0\n{at + 1} /a") }
    }

    lines = ask("risers minutes={minutes} {option}")
    expect lines.last_items(2) == ["1+ unsure 0 0 /a", "others 0 0"] and lines[2] == "missing"
  })
}

// The rest of this file makes up traffic, and checks the server's replies against model.tests.
type Age = Int where 0 <= it <= history
type Span = Int where 1 <= it <= history + 1
type PathIndex = Int where 0 <= it < 7
type PathCount = Int where 1 <= it <= 7

// A report may also be a minute too early or too late.
type ReportAge = Int where -1 <= it <= history + 1

table ClockChange | minutes: Int {
  stay            | 0
  tick            | 1
  skip            | 3
  leap            | 11
  slip_back       | -1
  step_back       | -4
  leap_back       | -11
}

// The clock changes, some reports arrive, and then an operator asks every kind of question. The
// first three reports arrive a second time, laid out differently.
data Round {
  clock: ClockChange,
  sent: [(ReportAge, Traffic); 8],
  minutes: Span,
  until: Age,
  risers_have_until: Bool,
  limit: PathCount,
  compared: (PathIndex, PathIndex),
  chosen: [Bool; 3],
  section: Section,
}

data Row { lower: Int, upper: Int, path: Int }

fn number(word: Str) -> Int { word.to_int() else panic("{word} isn't a number") }

// Reads the `LOWER UPPER PATH` that ends a line, and checks it against what is known of that path.
fn checked_row(line: Str, facts: [Fact], widest: Int) -> Row {
  [lower, upper, path] = line.words().list().last_items(3) else panic("a bad row")
  at = site.find(path) else panic("an unknown path")
  row = Row { lower: number(lower), upper: number(upper), path: at }
  expect row.lower <= facts[at].least <= facts[at].truth <= facts[at].most <= row.upper
  expect row.upper - row.lower <= widest
  row
}

// Checks what has to hold even if paths were forgotten.
fn checked_ranking(lines: [Text], facts: [Fact], widest: Int) -> List<Row> {
  var rows = List<Row>(), shown = Set<Int>()
  for line in lines[..lines.size - 1] {
    [rank, certainty, _, _, _] = line.words().list()[..] else panic("a bad row")
    row = checked_row(line, facts, widest)
    expect shown.add(row.path) and facts[row.path].is_listed
    rows.push(row)

    truth = facts[row.path].truth
    (best, worst) = rank.trim_suffix("+").cut('-')
    expect number(best) <= 1 + facts.count(fact => fact.truth > truth)
    expect rank.ends_with("+")
      or facts.count(fact => fact.truth >= truth) <= number(worst else best)
    expect (certainty == "certain") == (rank == best)
  }

  expect rows == rows.sorted_by(row => (-row.lower, -row.upper, row.path))
  ["others", lower, upper] = lines[lines.size - 1].words().list()[..] else panic("no others")
  for path, fact in facts {
    expect shown.has(path)
      or number(lower) <= fact.least <= fact.truth <= fact.most <= number(upper)
  }

  rows
}

// Checks the lines that an answer begins with, and returns the rest.
fn after_heading(lines: [Text], heading: [Text]) -> List<Text> {
  expect lines.first_items(heading.size) == heading
  copy lines[heading.size..]
}

// Asks `count`, `section`, `compare` and `top`, which also have to agree with each other.
fn check_counts(expected: Model, round: Round, capacity: Int) {
  last = minutes_ago(min(round.until, history + 1 - round.minutes))
  first = last - round.minutes + 1
  scope = "minutes={round.minutes} until={last}"
  heading = expected.heading(first, last)
  facts = expected.counts(first, last)
  widest = expected.widest(first, last, capacity)

  lines = site.flat_map(path => after_heading(ask("count {path} {scope}"), heading))
  counts = lines.map(line => checked_row(line, facts, widest))
  expect counts.map(row => row.path) == [0, 1, 2, 3, 4, 5, 6]
  most_lost = expected.most_lost(first, last, capacity)
  expect counts.all(row => facts[row.path].least - row.lower <= most_lost)

  section = expected.section(round.section, first, last)
  lower = round.section.paths.sum(path => counts[path].lower)
  outside = counts.sum(row => row.lower) - lower
  upper = facts.sum(fact => fact.truth) - outside
  expect after_heading(ask("section {round.section.prefix} {scope}"), heading)
    == ["section {lower} {upper} {round.section.prefix}"]
  expect lower <= section.least <= section.truth <= section.most <= upper

  (left, right) = round.compared
  var order = "order overlap"
  if counts[left].lower > counts[right].upper { order = "order ahead" }
  if counts[left].upper < counts[right].lower { order = "order behind" }
  expect after_heading(ask("compare {site[left]} {site[right]} {scope}"), heading)
    == [lines[left], lines[right], order]

  top = after_heading(ask("top limit={round.limit} {scope}"), heading)
  rows = checked_ranking(top, facts, widest)
  expect rows.size <= round.limit and rows.all(row => counts.has(row))
  for other in counts.filter(row => row.lower > 0 and not rows.has(row)) {
    expect rows.size == round.limit and rows.all(row => row.lower >= other.lower)
  }

  if expected.fits(first, last, capacity) {
    expect counts.map(row => (row.lower, row.upper)) == facts.map(fact => (fact.least, fact.most))
    expect lower == section.least and upper == section.most
    expect top == exact_ranking(facts, round.limit)
  }
}

// Returns the first and the last minute of a round's risers, and the options that ask for them.
fn Round.risers_window(self, is_paired: Bool = false) -> (Int, Int, Text) {
  minutes = 1 + @minutes % 2
  last = if @risers_have_until {
    minutes_ago(min(@until, history + 1 - 2 * minutes))
  } else {
    model.end_of_risers(minutes, is_paired, now: minutes_ago(0))
  }

  until = if @risers_have_until { "until={last}" } else { "" }
  (last - 2 * minutes + 1, last, "minutes={minutes} {until}")
}

fn check_risers(expected: Model, round: Round, capacity: Int) {
  (first, last, scope) = round.risers_window()
  facts = expected.rises(first, last)

  question = "risers limit={round.limit} {scope}"
  risers = after_heading(ask(question), expected.heading(first, last))
  rows = checked_ranking(risers, facts, expected.widest(first, last, capacity))
  expect rows.size <= round.limit
  if expected.fits(first, last, capacity) { expect risers == exact_ranking(facts, round.limit) }
}

// Returns the hosts that a round chooses, its option, and the line that this adds to an answer. If
// it names no host, there's no option and so all are chosen.
fn Round.choice(self) -> ([Bool; 3], Text, List<Text>) {
  names = fleet.filter(name => @chosen[fleet.find(name) else panic("not in the fleet")])
  if names.is_empty() { return ([true; 3], "", []) }
  list = if names.size == fleet.size { "web2,w*" } else { names.reversed().join(",") }
  (@chosen, "hosts={list}", ["hosts {names.size}"])
}

// Answers from the hosts' own lists are always exact, however few paths the merged minutes keep.
fn check_own_counts(all: Model, round: Round, host_paths: ListSize) {
  (chosen, option, hosts_line) = round.choice()
  expected = all.own_lists(chosen, host_paths)
  last = minutes_ago(min(round.until, history + 1 - round.minutes))
  first = last - round.minutes + 1
  scope = "{option} minutes={round.minutes} until={last}"
  heading = expected.heading_for(chosen, used: expected, first, last) + hosts_line
  (left, right) = round.compared

  hosts = expected.by_host(left, first, last)
  expect hosts.all(fact => fact.least <= fact.truth <= fact.most)
  limit = 1 + round.limit % 3
  expect after_heading(ask("where {site[left]} limit={limit} {scope}"), heading)
    == exact_ranking(hosts, limit, fleet)
  if option.is_empty() { return }

  facts = expected.counts(first, last)
  lines = List.filled_by(site.size, at => "count {facts[at].least} {facts[at].most} {site[at]}")
  expect after_heading(ask("count {site[left]} {scope}"), heading) == [lines[left]]

  section = expected.section(round.section, first, last)
  expect after_heading(ask("section {round.section.prefix} {scope}"), heading)
    == ["section {section.least} {section.most} {round.section.prefix}"]

  var order = "order overlap"
  if facts[left].least > facts[right].most { order = "order ahead" }
  if facts[left].most < facts[right].least { order = "order behind" }
  expect after_heading(ask("compare {site[left]} {site[right]} {scope}"), heading)
    == [lines[left], lines[right], order]
  check_exact_ranking("top {scope}", heading, facts, round.limit)
}

fn check_paired_risers(all: Model, round: Round, host_paths: ListSize) {
  (chosen, option, hosts_line) = round.choice()
  expected = all.own_lists(chosen, host_paths)
  (first, last, scope) = round.risers_window(is_paired: true)

  paired = expected.paired(first, last)
  possible = chosen.count(is_chosen => is_chosen) * (last - first + 1) / 2
  pairs_line = "pairs {paired.filed.size / 2} {possible}"
  heading = expected.heading_for(chosen, used: paired, first, last) + hosts_line + [pairs_line]
  question = "risers {option} {scope} paired=yes"
  check_exact_ranking(question, heading, paired.rises(first, last), round.limit)
}

fn check_own_risers(all: Model, round: Round, host_paths: ListSize) {
  (chosen, option, hosts_line) = round.choice()
  if option.is_empty() { return }
  expected = all.own_lists(chosen, host_paths)
  (first, last, scope) = round.risers_window()

  heading = expected.heading_for(chosen, used: expected, first, last) + hosts_line
  check_exact_ranking("risers {option} {scope}", heading, expected.rises(first, last), round.limit)
}

fn check_exact_ranking(question: Str, heading: [Text], facts: [Fact], limit: Int) {
  lines = after_heading(ask("{question} limit={limit}"), heading)
  expect lines == exact_ranking(facts, limit)
  _ = checked_ranking(lines, facts, widest: Int.max_value())
}

test "replies agree with the true traffic" (
  rounds: [Round; 6],
  is_cramped: Bool,
  room: PathCount,
  host_paths: ListSize,
) {
  capacity = if is_cramped { room } else { 6 }
  options = ["--history", "{history}", "--paths", "{capacity}", "--host-paths", "{host_paths}"]
  with_fleet(fleet, options, () => {
    var expected = Model {}
    for round in rounds {
      move_clock(1m * round.clock.minutes)
      for at, (age, traffic) in round.sent[..] + round.sent[..3] {
        reply = expected.receive(traffic, minutes_ago(age), now: minutes_ago(0))
        request = traffic.request(minutes_ago(age), is_rearranged: at >= round.sent.size)
        expect send(fleet[traffic.host], request).first_bytes(reply.size) == reply
      }

      check_counts(expected, round, capacity)
      check_risers(expected, round, capacity)
      if host_paths > 0 {
        check_own_counts(expected, round, host_paths)
        check_paired_risers(expected, round, host_paths)
        check_own_risers(expected, round, host_paths)
      }
    }
  })
}
