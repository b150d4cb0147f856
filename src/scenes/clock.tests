// The sliding window, wrong clocks and restarts.
import server/scenarios { kill, move_clock, start }
import ../main { with_fleet }
import ../model { fleet }
import ./client { ask, last_minute, minutes_ago, report, send }

with scenarios

test "the window slides, and a clock that was wrong for a while loses nothing" {
  with_fleet(fleet, () => {
    report("web1", age: 1, "30 0\n30 /a")
    move_clock(4m)
    expect ask("count /a").last() == "count 30 30 /a"
    move_clock(1m)
    expect ask("count /a").last() == "count 0 0 /a"
    move_clock(1000h)
    expect ask("count /a minutes=120").last() == "count 0 0 /a"
    move_clock(-1000h)
    expect ask("count /a minutes=120").last() == "count 30 30 /a"
  })
}

test "while only the server's clock is wrong, reports are refused and nothing is lost" {
  (error, reason) = each((1000h, "too_old"), (-1000h, "in_future"))
  with_fleet(fleet, () => {
    report("web1", age: 1, "30 0\n30 /a")
    request = "report {minutes_ago(1)} 5 0\n5 /a\nend"
    move_clock(error)
    expect send("web2", request).starts_with("error {reason} ")
    move_clock(-error)
    expect send("web1", "report {minutes_ago(1)} 30 0\n30 /a\nend").starts_with("ok duplicate ")
    expect send("web2", request).starts_with("ok counted ")
    expect ask("count /a minutes=1")[1..] == ["requests 35", "missing web3:1", "count 35 35 /a"]
    expect send("web1", request).starts_with("ok conflict ")
  })
}

test "a report that is dated by a wrong clock costs one minute, whose hosts are then named" {
  error = each(1000h, -1000h)
  with_fleet(fleet, ["--history", "4"], () => {
    for age in 1..=3 { report("web1", age, "30 0\n30 /a") }
    move_clock(error)
    report("web2", age: 2, "7 0\n7 /a")
    move_clock(-error)
    expect ask("count /a minutes=3")[1..]
      == ["requests 60", "missing web1:1 web2:3 web3:3", "count 60 60 /a"]
    report("web1", age: 2, "30 0\n30 /a")
    expect ask("count /a minutes=3")[1..]
      == ["requests 90", "missing web2:3 web3:3", "count 90 90 /a"]
  })
}

test "after the clock steps back, a report that had expired doesn't erase the newest minute" {
  with_fleet(fleet, ["--history", "4"], () => {
    stale = "report {minutes_ago(4)} 5 0\n5 /a\nend"
    expect send("web1", stale).starts_with("ok counted ")
    move_clock(2m)
    for host in fleet { report(host, age: 1, "30 0\n30 /a") }
    move_clock(-2m)
    expect send("web1", stale).starts_with("error too_old ")
    report("web1", age: 2, "1 0\n1 /a")
    move_clock(2m)
    expect ask("count /a minutes=1")[1..] == ["requests 90", "missing", "count 90 90 /a"]
  })
}

test "a report that was dated ahead still counts when its minute really comes" {
  with_fleet(["web1"], () => {
    move_clock(1h)
    report("web1", age: 1, "500 0\n500 /old")
    (scope, window) = last_minute()
    move_clock(-1h)
    (early_scope, early_window) = last_minute()
    expect ask("top {early_scope}") == [early_window, "requests 0", "missing web1:1", "others 0 0"]

    move_clock(1h)
    rows = "1 certain 500 500 /old | others 0 0"
    expect ask("top {scope}").join(" | ") == "{window} | requests 500 | missing | {rows}"
    expect send("web1", "report {minutes_ago(1)} 7 0\n7 /new\nend").starts_with("ok conflict ")
    expect ask("top {scope}").join(" | ")
      == "{window} | requests 500 | missing web1:1 | conflicts 1 web1 | {rows}"
  })
}

test "after a restart, a host is named as missing until it sends its report again" {
  with_fleet(fleet, () => {
    report("web1", age: 1, "5 0\n5 /a")
    kill()
    start([])
    expect ask("count /a minutes=1")[2..] == ["missing web1:1 web2:1 web3:1", "count 0 0 /a"]
    report("web1", age: 1, "5 0\n5 /a")
    expect ask("count /a minutes=1")[2..] == ["missing web2:1 web3:1", "count 5 5 /a"]
  })
}

test "a host in conflict can be certain in where, and a restart forgets its conflict" {
  with_fleet(["web1", "web2"], ["--host-paths", "1"], () => {
    (scope, window) = last_minute()
    report("web1", age: 1, "10 0\n10 /x")
    report("web2", age: 1, "500 0\n500 /x")
    expect send("web1", "report {minutes_ago(1)} 900 0\n900 /x\nend").starts_with("ok conflict ")
    expect ask("where /x {scope}").join(" | ")
      == "{window} | requests 510 | missing web1:1 | conflicts 1 web1 | "
        + "1 certain 500 500 web2 | 2 certain 10 10 web1 | others 0 0"

    kill()
    start([])
    report("web1", age: 1, "900 0\n900 /x")
    expect ask("count /x {scope}").join(" | ")
      == "{window} | requests 900 | missing web2:1 | count 900 900 /x"
  })
}
