// Questions about counts of 0, a path that looks like a pattern, and words that look like options.
import server/scenarios
import ../main { with_fleet }
import ./client { ask, minutes_ago, report, send }

with scenarios

fn report_edges() {
  report("a", age: 1, "9 0\n6 /x\n3 *\n0 /zero")
  report("b", age: 1, "0 0")
}

test "a path with a count of 0 has a row, and a path needn't begin with a slash" {
  with_fleet(["a", "b"], ["--host-paths", "5"], () => {
    last = minutes_ago(1)
    report_edges()
    expect ask("top minutes=1").join(" | ")
      == "ok minutes {last} {last} | requests 9 | missing | "
        + "1 certain 6 6 /x | 2 certain 3 3 * | 3+ unsure 0 0 /zero | others 0 0"
    expect ask("section / minutes=1")[3..] == ["section 6 6 /"]
    expect ask("section * minutes=1")[3..] == ["section 3 3 *"]
  })
}

test "where ranks a host that served nothing, but it's never certain" {
  with_fleet(["a", "b"], ["--host-paths", "5"], () => {
    report_edges()
    expect ask("where /x minutes=1")[3..] == ["1 certain 6 6 a", "2+ unsure 0 0 b", "others 0 0"]
    expect ask("where /zero minutes=1")[3..] == ["1+ unsure 0 0 a", "1+ unsure 0 0 b", "others 0 0"]
  })
}

test "the last of a repeated option counts, and a question's first words are always its paths" {
  with_fleet(["a", "b"], ["--host-paths", "5"], () => {
    last = minutes_ago(1)
    report_edges()
    expect ask("top minutes=9 limit=3 limit=1 minutes=1").join(" | ")
      == "ok minutes {last} {last} | requests 9 | missing | 1 certain 6 6 /x | others 0 3"
    expect send("ann", "top limit=0 limit=1").starts_with("error bad_arguments ")
    expect ask("compare /x minutes=1").join(" | ")
      == "ok minutes {last - 4} {last} | requests 9 | missing a:4 b:4 | "
        + "count 6 6 /x | count 0 0 minutes=1 | order ahead"
  })
}
