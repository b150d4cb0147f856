// Requests that are refused, and the reasons that they're given.
import server/scenarios
import ../main { with_fleet }
import ../model { fleet }
import ../request { Command }
import ./client { ask, last_minute, minutes_ago, regions, report, send, send_raw, token }

with scenarios

test "a caller is told why its request is refused, even if that isn't UTF-8 or has no command" {
  with_fleet(fleet, () => {
    latin1 = concat(["{token("ann")} count /caf", [0xe9]])
    expect send_raw("ann", latin1).starts_with("error bad_path ")
    expect send("web1", "\nnow").starts_with("error unknown_command ")
  })
}

test "a refused request says why, and leaves its host free to try again" {
  with_fleet(fleet, () => {
    last = minutes_ago(1)
    expect send("ann", "report {last} 0 0\nend").starts_with("error forbidden ")
    expect send("web1", "count /a").starts_with("error forbidden ")
    expect send("web1", "report {last} 0\nend").starts_with("error bad_arguments ")
    expect send("web1", "report {last + 2} 0 0\nend").starts_with("error in_future ")
    expect send("web1", "report {last - 120} 0 0\nend").starts_with("error too_old ")
    expect send("web1", "report {last} 4 0\n5 /a\nend").starts_with("error inconsistent ")
    expect send("ann", "count /a minutes=121").starts_with("error too_old ")
    for rest in ["", "/a /b", "/a minutes=0", "/a minutes=x", "/a hours=1"] {
      expect send("ann", "count {rest}").starts_with("error bad_arguments ")
    }

    report("web1", age: 1, "5 0\n5 /a")
  })
}

test "a question's second line is refused, and not ignored" {
  with_fleet(fleet, () => {
    expect send("ann", "top\nminutes=60").starts_with("error bad_arguments ")
    expect send("ann", "count /a\n minutes=60\n").starts_with("error bad_arguments ")
    expect send("ann", "top minutes=60\r\n\r\n").starts_with("ok minutes ")
  })
}

test "a request with a stray word anywhere after its command is refused" {
  with_fleet(fleet, ["--host-paths", "1"], () => {
    for command in Command.all {
      (caller, arguments) = match command {
        :now => ("ann", "")
        :report => ("web1", " {minutes_ago(1)} 5 0\n5 /a\nend")
        :count | :section => ("ann", " /a minutes=2")
        :compare => ("ann", " /a /b minutes=2")
        :top | :risers => ("ann", " limit=3 minutes=2")
        :where => ("ann", " /a limit=3 hosts=web1,web2 minutes=2")
      }

      for at in 0..=arguments.size {
        if arguments.get(at) is some(next) and not next.is_space() { continue }
        for gap in [" ", "\t", "\r", "\n", "\r\n", "\n\n"] {
          request = "{command.name}{arguments[..at]}{gap}stray{arguments[at..]}"
          expect send(caller, request).starts_with("error ")
        }
      }

      expect send(caller, "{command.name}{arguments}").starts_with("ok ")
    }
  })
}

test "a list of hosts is refused if an item is empty or matches no host" {
  with_fleet(regions, ["--host-paths", "2"], () => {
    (scope, window) = last_minute()
    for list in ["eu", "eu1,ap*", "eu1 hosts=eu", "eu minutes=999"] {
      expect send("ann", "top hosts={list}").starts_with("error unknown_host ")
    }

    for option in ["hosts=eu1,", "hosts=", "hosts", "hosts=,eu1", "hosts=eu,,", "hosts=, hosts=*"] {
      expect send("ann", "top {option}").starts_with("error bad_arguments ")
    }

    expect send_raw("ann", concat(["{token("ann")} top hosts=", [0xff]]))
      .starts_with("error unknown_host ")
    expect send("ann", "top hosts=* minutes=121").starts_with("error too_old ")
    expect ask("top hosts=ap hosts=eu* hosts=us1 {scope}").join(" | ")
      == "{window} | requests 0 | missing us1:1 | hosts 1 | others 0 0"
    lines = ask("count hosts=eu1 {scope}")
    expect lines[0] == window
    expect lines.join(" | ").ends_with(" us1:1 | count 0 0 hosts=eu1")
  })
}

test "without --host-paths, a question that needs the hosts' own lists is refused" {
  with_fleet(fleet, () => {
    for question in [
      "top hosts=*",
      "risers paired=yes",
      "where /a",
      "count /a hosts=web1",
      "top hosts=nobody minutes=999",
    ] {
      expect send("ann", question).starts_with("error not_kept ")
    }
  })
}

test "only risers can be paired, and only by yes" {
  with_fleet(regions, ["--host-paths", "2"], () => {
    for command in ["top", "count /a", "compare /a /b", "where /a"] {
      expect send("ann", "{command} paired=yes").starts_with("error bad_arguments ")
    }

    for value in ["=1", "=no", "=YES", "=", "", "=yes,yes", "=no paired=yes", "=yes paired=no"] {
      expect send("ann", "risers paired{value}").starts_with("error bad_arguments ")
    }

    expect ask("risers paired=yes paired=yes")[3] == "pairs 0 15"
  })
}

test "a section is refused as a count is" {
  with_fleet(regions, ["--host-paths", "10"], () => {
    last = minutes_ago(1)
    scope = "minutes=1 until={last}"
    for (rest, reason) in [
      (" /api/ limit=3 {scope}", "bad_arguments"),
      (" /api/ paired=yes {scope}", "bad_arguments"),
      ("", "bad_arguments"),
      (" {"/".repeat(1025)} {scope}", "bad_path"),
      (" /api\u{1b} limit=3", "bad_path"),
      (" /api/ minutes=121 until={last}", "too_old"),
      (" /api/ until={last + 2}", "in_future"),
      (" /api/ minutes=121 hosts=ap*", "unknown_host"),
    ] {
      refusal = send("ann", "section{rest}")
      expect refusal.starts_with("error {reason} ") and refusal == send("ann", "count{rest}")
    }

    half_a_character = concat(["{token("ann")} section /caf", [0xc3]])
    expect send_raw("ann", half_a_character).starts_with("error bad_path ")
    expect send("eu1", "section /api/ {scope}").starts_with("error forbidden ")
  })
}

test "an answer that is too large is refused, and not cut short" {
  with_fleet(fleet, () => {
    for age in 1..=70 { report("web1", age, "1 0\n1 /{"{age}".pad_end(1000, 'x')}") }
    expect send("ann", "top minutes=99 limit=70").starts_with("error too_large ")
    expect ask("top minutes=99 limit=50").size == 54
  })
}

test "the default window is refused, and not shortened, if the history is shorter" {
  with_fleet(["a"], ["--history", "3"], () => {
    last = minutes_ago(1)
    report("a", age: 0, "4 0\n4 /x")
    expect send("ann", "top").starts_with("error too_old ")
    expect ask("top minutes=3").join(" | ")
      == "ok minutes {last - 2} {last} | requests 0 | missing a:3 | others 0 0"
    expect ask("top minutes=4 until={last + 1}").join(" | ")
      == "ok minutes {last - 2} {last + 1} | requests 4 | missing a:3 | "
        + "1 certain 4 4 /x | others 0 0"
  })
}

test "a question with several faults is refused for the first" {
  long = "/".repeat(1025)
  with_fleet(["a", "b"], ["--host-paths", "5"], () => {
    for (caller, request, reason) in [
      ("ann", "compare {long}", "bad_arguments"),
      ("ann", "where /x hosts=nobody limit=0", "bad_arguments"),
      ("ann", "compare /x {long} limit=1", "bad_path"),
      ("ann", "where {long} limit=0", "bad_path"),
      ("ann", "section {long} hosts=nobody", "bad_path"),
      ("ann", "risers hosts=nobody minutes=61", "unknown_host"),
      ("a", "count", "forbidden"),
      ("a", "top\nx", "bad_arguments"),
    ] {
      expect send(caller, request).starts_with("error {reason} ")
    }
  })
}
