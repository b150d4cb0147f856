// `count` and `compare`, and the paths that they name.
import server/scenarios
import ../main { with_fleet }
import ../model { fleet }
import ./client { ask, minutes_ago, report, send }

with scenarios

// Paths that would be confused if any were cut, decoded or tidied.
fn lookalike_paths() -> List<Text> {
  ascii = List.filled_by(94, at => "{Char(u8(33 + at))}")
  var paths: List<Text> = ["/a", "/ab", "/%61", "/b/../a", "end", "minutes=1", "http://site/a"]
  for mark in ascii + ["é", "É", "e\u{301}", "\u{a0}", "\u{feff}", "😀"] {
    for path in [mark, "{mark}/a", "/a{mark}", "/a{mark}b", "/a{mark}{mark}b"] {
      paths.push_unique(path)
    }
  }

  paths + ["/".repeat(1023), "/".repeat(1024)]
}

test "a path's count has bounds, and comes with the hosts that failed to report" {
  with_fleet(fleet, () => {
    report("web1", age: 2, "30 0\n30 /a")
    report("web1", age: 1, "100 10\n60 /a")
    report("web2", age: 1, "50 7\n40 /b")
    expect send("ann", "count /a minutes=2") == """
      ok minutes {minutes_ago(2)} {minutes_ago(1)}
      requests 180
      missing web2:1 web3:2
      count 90 97 /a
      end

      """
    expect ask("count /unlisted").last() == "count 0 17 /unlisted"
    expect ask("count /a minutes=1 until={minutes_ago(2)}").last() == "count 30 30 /a"
  })
}

test "one path is ahead of another only when their bounds don't even touch" {
  with_fleet(fleet, () => {
    report("web1", age: 1, "200 10\n41 /clear\n40 /touching\n30 /base")
    report("web2", age: 1, "50 10")
    expect ask("compare /clear /base")[2..]
      == ["missing web1:4 web2:4 web3:5", "count 41 51 /clear", "count 30 40 /base", "order ahead"]
    expect ask("compare /base /clear").last() == "order behind"
    expect ask("compare /touching /base").last() == "order overlap"
    expect ask("compare /base /base").last() == "order overlap"
    expect ask("compare /base /unlisted minutes=1").last() == "order ahead"
    expect send("ann", "compare /base").starts_with("error bad_arguments ")
  })
}

test "a path's query string is part of it" {
  with_fleet(["web1", "web2"], () => {
    last = minutes_ago(1)
    report("web1", age: 1, "10 0\n7 /s?q=é\n3 /s")
    expect send("ann", "count /s?q=é minutes=1 until={last}")
      == "ok minutes {last} {last}\nrequests 10\nmissing web2:1\ncount 7 7 /s?q=é\nend\n"
  })
}

test "each path that was reported has its own count, and is printed as it was sent" {
  paths = lookalike_paths()
  lines = List.filled_by(paths.size, at => "{at + 1} {paths[at]}")
  with_fleet(fleet, ["--host-paths", "1000"], () => {
    report("web1", age: 1, "{paths.size * (paths.size + 1) / 2} 0\n{lines.join("\n")}")
    leaders = ask("top limit=1000")
    for at, path in paths {
      row = "{at + 1} {lines[at]}"
      expect ask("count {path}")[3..] == ["count {row}"]
      expect ask("compare {path} {path}")[3..] == ["count {row}", "count {row}", "order overlap"]
      expect ask("where {path}")[3..] == ["1 certain {at + 1} {at + 1} web1", "others 0 0"]
      expect leaders.has("{paths.size - at} certain {row}")

      inside = List.filled_by(paths.size, other => {
        if paths[other].bytes.first_items(path.size) == path.bytes { other + 1 } else { 0 }
      })

      expect ask("section {path}")[3..] == ["section {inside.sum()} {inside.sum()} {path}"]
    }
  })
}

test "paths that look alike have their own rows, and a direction mark gets a report refused" {
  with_fleet(fleet, () => {
    report("web1", age: 1, "6 0\n3 /home\n2 /home\u{200b}\n1 /home\u{a0}")
    expect ask("top")[3..] == [
      "1 certain 3 3 /home",
      "2 certain 2 2 /home\u{200b}",
      "3 certain 1 1 /home\u{a0}",
      "others 0 0",
    ]
    expect send("web2", "report {minutes_ago(1)} 1 0\n1 /home\u{200f}\nend")
      .starts_with("error bad_path ")
  })
}
