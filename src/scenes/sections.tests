// `section`.
import server/scenarios
import ../main { with_fleet }
import ./client { ask, last_minute, minutes_ago, regions, report, send }

with scenarios

fn report_api_on_eu1() {
  report("eu1", age: 1, "100 0\n40 /api/users\n25 /api/orders\n20 /home\n10 /apiary\n5 /api")
}

test "a section is all the paths that start with its prefix, byte for byte" {
  with_fleet(regions, ["--host-paths", "10"], () => {
    (scope, window) = last_minute()
    report_api_on_eu1()
    report("eu2", age: 1, "50 0\n30 /api/users\n12 /home\n6 /API/users\n2 /api/*")
    for (question, line) in [
      ("section /api/", "section 97 97 /api/"),
      ("section /api", "section 112 112 /api"),
      ("section /", "section 150 150 /"),
      ("section /shop/", "section 0 0 /shop/"),
      ("section /api/*", "section 2 2 /api/*"),
      ("count /api/*", "count 2 2 /api/*"),
      ("count /api", "count 5 5 /api"),
    ] {
      expect ask("{question} {scope}").join(" | ")
        == "{window} | requests 150 | missing us1:1 | {line}"
    }

    expect ask("section /api/ hosts=eu2,us1 {scope}").join(" | ")
      == "{window} | requests 50 | missing us1:1 | hosts 2 | section 32 32 /api/"

    last = minutes_ago(1)
    report("eu1", age: 2, "9 0\n7 /api/orders\n2 /home")
    expect send("eu2", "report {last} 0 0\nend") == "ok conflict {last}\n"
    expect send("ann", "section /api/ minutes=2 until={last}") == """
      ok minutes {last - 1} {last}
      requests 159
      missing eu2:2 us1:2
      conflicts 1 eu2
      section 104 104 /api/
      end

      """
    expect send("ann", "section /api/") == send("ann", "section /api/ minutes=5 until={last}")
  })
}

test "a section needs --host-paths only for hosts=" {
  with_fleet(regions, () => {
    (scope, window) = last_minute()
    report_api_on_eu1()
    expect ask("section /api/ {scope}").join(" | ")
      == "{window} | requests 100 | missing eu2:1 us1:1 | section 65 65 /api/"
    expect send("ann", "section /api/ hosts=eu1 minutes=1 until={minutes_ago(1)}")
      .starts_with("error not_kept ")
  })
}

// The 50 requests that weren't listed may have been for 25 paths of any section, at 2 each.
test "a section may have had all the requests that a host left out, and not just its cutoff" {
  with_fleet(["web1"], ["--host-paths", "10"], () => {
    report("web1", age: 1, "100 2\n30 /api/users\n20 /home")
    option = each("", "hosts=web1")
    expect ask("section /api/ {option}").last() == "section 30 80 /api/"
    expect ask("section /shop/ {option}").last() == "section 0 50 /shop/"
    expect ask("section / {option}").last() == "section 50 100 /"
  })
}

test "a section may have had all the requests that were forgotten, or dropped from a host's list" {
  (options, option) = each((["--paths", "2"], ""), (["--host-paths", "2"], "hosts=web1"))
  with_fleet(["web1"], options, () => {
    report("web1", age: 1, "62 0\n30 /api/a\n20 /home\n4 /api/b\n4 /api/c\n3 /api/d\n1 /help")
    expect ask("count /api/b {option}").last() == "count 0 4 /api/b"
    expect ask("section /api/ {option}").last() == "section 30 42 /api/"
  })
}
