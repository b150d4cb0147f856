// `top`, and which paths a full minute keeps for it.
import server/scenarios
import ../main { with_fleet }
import ../model { fleet }
import ./client { ask, minutes_ago, number, report, send, ten_hosts }

with scenarios

// The lines for paths that no other host has.
fn own_paths(host: Str, paths: Size, count: Int) -> Text {
  List.filled_by(paths, at => "{count} /{host}/{at}").join("\n")
}

fn report_with_raised_cutoffs() {
  for host in ten_hosts {
    report(host, age: 1, "8000 3000\n2000 /home\n1000 /cart\n{own_paths(host, 1000, count: 2)}")
  }
}

// Reads the `LOWER UPPER` of a line that has to end with `path`.
fn bounds_in(line: Str, path: Str) -> (Int, Int) {
  [lower, upper, named] = line.words().list().last_items(3) else panic("a bad row")
  expect named == path
  (number(lower), number(upper))
}

test "the leaders come with bounds, and say which places are certain" {
  with_fleet(fleet, () => {
    report("web1", age: 1, "1000 40\n500 /home\n200 /cart\n120 /search\n45 /help")
    report("web2", age: 1, "800 30\n400 /home\n100 /search")
    expect ask("top minutes=1")[1..] == [
      "requests 1800",
      "missing web3:1",
      "1 certain 900 900 /home",
      "2-3 unsure 220 220 /search",
      "2-3 unsure 200 230 /cart",
      "4+ unsure 45 75 /help",
      "others 0 70",
    ]
    expect ask("top limit=2")[4..] == ["2+ unsure 220 220 /search", "others 0 230"]
    expect send("ann", "top limit={each(0, 1001)}").starts_with("error bad_arguments ")
  })
}

test "a ranking has ten rows by default" {
  with_fleet(["web1", "web2"], () => {
    list = List.filled_by(12, at => "{at + 1} /p{at + 1}").join("\n")
    report("web1", age: 1, "78 0\n{list}")
    rows = List.filled_by(10, at => "{at + 1} certain {12 - at} {12 - at} /p{12 - at}")
    question = "{each("top", "risers")} minutes=1 until={minutes_ago(1)}"
    expect ask(question)[3..] == rows + ["others 0 2"]
  })
}

test "no leader is certain if a path that is on no list could be busier" {
  with_fleet(fleet, () => {
    for host in ["web1", "web2", "web3"] { report(host, age: 1, "19 9\n10 /{host}") }
    expect ask("top minutes=1 limit=1")[2..] == ["missing", "1+ unsure 10 28 /web1", "others 0 28"]
  })
}

test "with no reports there are no leaders, and every host is missing" {
  with_fleet(fleet, () => {
    expect ask("top")[1..] == ["requests 0", "missing web1:5 web2:5 web3:5", "others 0 0"]
  })
}

test "a full minute keeps its busiest paths, even if the hosts have raised their cutoffs" {
  with_fleet(ten_hosts, () => {
    report_with_raised_cutoffs()
    top = ask("top minutes=1 limit=3")
    (home, cart) = (bounds_in(top[3], "/home"), bounds_in(top[4], "/cart"))
    expect top[1] == "requests 80000"
    expect 19_921 <= home.0 <= 20_000 and 9921 <= cart.0 <= 10_000
    expect bounds_in(ask("count /home minutes=1")[3], "/home") == home
    expect bounds_in(ask("count /cart minutes=1")[3], "/cart") == cart
    expect bounds_in(ask("section /home minutes=1")[3], "/home").0 == home.0
  })
}

test "raised cutoffs leave the busiest paths exact if the paths fit" {
  with_fleet(ten_hosts, ["--paths", "20000"], () => {
    report_with_raised_cutoffs()
    expect ask("count /home minutes=1")[3] == "count 20000 20000 /home"
    expect ask("count /cart minutes=1")[3] == "count 10000 10000 /cart"
  })
}

test "a path that every host lists below its cutoff outlasts paths that are each seen once" {
  hosts = ten_hosts[..5]
  with_fleet(hosts, ["--paths", "3"], () => {
    for host in hosts {
      report(host, age: 1, "100 55\n42 /home\n{own_paths(host, 3, count: 1)}")
    }

    count = ask("count /home minutes=1")
    (lower, upper) = bounds_in(count[3], "/home")
    expect count[1] == "requests 500" and 85 <= lower <= 210 <= upper
    expect bounds_in(ask("top minutes=1")[3], "/home") == (lower, upper)
  })
}

test "which path a full minute keeps can depend on the order of the reports" {
  is_early = each(true, false)
  with_fleet(["a", "b", "c", "d"], ["--paths", "1"], () => {
    if is_early { report("a", age: 1, "10 0\n10 /early") }
    for host in ["b", "c", "d"] { report(host, age: 1, "4 0\n4 /{host}") }
    if is_early {
      expect ask("top minutes=1")[3..] == ["1+ unsure 4 12 /d", "others 0 10"]
      expect ask("count /early minutes=1")[3..] == ["count 0 10 /early"]
    } else {
      report("a", age: 1, "10 0\n10 /early")
      expect ask("top minutes=1")[3..] == ["1 certain 10 14 /early", "others 0 8"]
    }
  })
}
