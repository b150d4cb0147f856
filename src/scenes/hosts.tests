// `hosts=` and `where`, which are answered from the hosts' own lists.
import server/scenarios
import ../main { with_fleet }
import ../model { Traffic, fleet }
import ./client { ask, last_minute, minutes_ago, regions, report, send }

with scenarios

fn report_europe() {
  report("eu1", age: 1, "30 1\n10 /a\n6 /c\n6 /b\n2 /d")
  report("eu2", age: 1, "20 3\n12 /c\n4 /a")
}

test "a question about some of the hosts is answered from their own lists" {
  with_fleet(regions, ["--host-paths", "2"], () => {
    (scope, window) = last_minute()
    report_europe()
    expect ask("top {scope}").join(" | ")
      == "{window} | requests 50 | missing us1:1 | 1 certain 18 18 /c | "
        + "2 certain 14 14 /a | 3 certain 6 9 /b | 4+ unsure 2 5 /d | others 0 4"
    expect ask("top hosts=eu*,eu1 {scope}").join(" | ")
      == "{window} | requests 50 | missing | hosts 2 | "
        + "1-2 unsure 14 14 /a | 1-2 unsure 12 18 /c | 3+ unsure 6 9 /b | others 0 9"
    expect ask("count /c hosts=eu1,us1 {scope}").join(" | ")
      == "{window} | requests 30 | missing us1:1 | hosts 2 | count 0 6 /c"
    expect ask("compare /a /c hosts=eu1 {scope}").join(" | ")
      == "{window} | requests 30 | missing | hosts 1 | count 10 10 /a | count 0 6 /c | order ahead"
  })
}

test "a conflict in a path that wasn't kept still counts, but only if its host is chosen" {
  with_fleet(regions, ["--host-paths", "2"], () => {
    (scope, window) = last_minute()
    report_europe()
    report("us1", age: 1, "5 0\n5 /c")
    again = "report {minutes_ago(1)} 30 1\n10 /a\n6 /c\n6 /b\n3 /d\nend"
    expect send("eu1", again) == "ok conflict {minutes_ago(1)}\n"
    expect ask("count /a hosts=eu1 {scope}").join(" | ")
      == "{window} | requests 30 | missing eu1:1 | conflicts 1 eu1 | hosts 1 | count 10 10 /a"
    expect ask("count /a hosts=eu2 {scope}").join(" | ")
      == "{window} | requests 20 | missing | hosts 1 | count 4 4 /a"
  })
}

test "where ranks the hosts that reported, by their requests for a path" {
  with_fleet(regions, ["--host-paths", "2"], () => {
    (scope, window) = last_minute()
    report_europe()
    expect ask("where /c {scope}").join(" | ")
      == "{window} | requests 50 | missing us1:1 | "
        + "1 certain 12 12 eu2 | 2+ unsure 0 6 eu1 | others 0 0"
    report("us1", age: 1, "5 0\n5 /c")
    expect ask("where /c limit=2 {scope}").join(" | ")
      == "{window} | requests 55 | missing | 1 certain 12 12 eu2 | 2+ unsure 5 5 us1 | others 0 6"
    expect ask("where /c hosts=us1 {scope}").join(" | ")
      == "{window} | requests 5 | missing | hosts 1 | 1 certain 5 5 us1 | others 0 0"
    expect send("eu1", "where /c").starts_with("error forbidden ")
    expect send("ann", each("where", "where /c limit=0")).starts_with("error bad_arguments ")
  })
}

test "where adds up each host's minutes, and shows a tie in order of name with neither ahead" {
  with_fleet(regions, ["--host-paths", "2"], () => {
    report("us1", age: 1, "7 0\n7 /a")
    report("eu2", age: 1, "3 0\n3 /a")
    report("eu2", age: 5, "4 0\n4 /a")
    report("eu1", age: 6, "9 0\n9 /a")
    expect send("us1", "report {minutes_ago(1)} 0 0\nend").starts_with("ok conflict ")
    expect ask("where /a")[1..].join(" | ")
      == "requests 14 | missing eu1:5 eu2:3 us1:5 | "
        + "conflicts 1 us1 | 1-2 unsure 7 7 eu2 | 1-2 unsure 7 7 us1 | others 0 0"
  })
}

test "--host-paths changes no other answer, even if paths are forgotten" (sent: [Traffic; 6]) {
  var heard = List<List<Text>>()
  for host_paths in ["0", "1", "1000"] {
    with_fleet(fleet, ["--paths", "2", "--host-paths", host_paths], () => {
      for at, traffic in sent {
        request = traffic.request(minutes_ago(1 + at % 2), is_rearranged: false)
        expect send(fleet[traffic.host], request).starts_with("ok ")
      }

      risers = "risers minutes=1 until={minutes_ago(1)}"
      questions = ["top", risers, "count /a", "section /a", "compare /b /c"]
      heard.push(questions.flat_map(each => copy ask(each)[1..]))
    })
  }

  expect heard[0] == heard[1] and heard[0] == heard[2]
}

test "a host that wasn't chosen changes no answer, even if it floods the merged minute" {
  var heard = List<List<Text>>()
  for has_flood in [false, true] {
    with_fleet(regions, ["--paths", "1", "--host-paths", "2"], () => {
      if has_flood {
        for age in [1, 2] { report("us1", age, "9000 500\n4000 /c\n3000 /x") }
        expect send("us1", "report {minutes_ago(1)} 0 0\nend").starts_with("ok conflict ")
      }

      report_europe()
      report("eu1", age: 2, "9 1\n8 /a")
      questions = [
        "top", "risers", "risers paired=yes", "count /c", "section /c", "compare /a /c", "where /c",
      ]
      scope = "hosts=eu* minutes=1 until={minutes_ago(1)}"
      heard.push(questions.flat_map(question => copy ask("{question} {scope}")[1..]))
    })
  }

  expect heard[0] == heard[1]
}
