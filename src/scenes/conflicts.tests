// Reports that arrive more than once, as duplicates or as conflicts.
import tasks
import server/scenarios { udp_connect_to }
import ../main { with_fleet }
import ../model { fleet }
import ./client { ask, minutes_ago, report, send, send_raw, token }

with scenarios

// Returns a report's total and cutoff, and its lines. No two numbers below 48 give the same report.
fn small_report(index: Int) -> (Text, List<Text>) {
  var lines = List<Text>(), total = 0
  for (path, count) in [("/a", index % 4), ("/b", index / 4 % 4)] {
    if count == 3 { continue }
    lines.push("{count} {path}\n")
    total += count
  }

  (unlisted, cutoff) = [(1, 1), (2, 1), (2, 2)][index / 16]
  ("{total + unlisted} {cutoff}", lines)
}

test "hosts that send at once, and send again, are each counted once" {
  with_fleet(fleet, () => {
    request = "report {minutes_ago(1)} 5 0\n5 /a\nend"
    for i in 0..6 { udp_connect_to("socket{i}", 8090) }
    replies = simulate(only: [], () => {
      tasks.map_index(6, i => send_raw("socket{i}", "{token("web{i % 3 + 1}")} {request}"))
    })

    expect replies.count(text => text.starts_with("ok counted ")) == 3
    expect replies.count(text => text.starts_with("ok duplicate ")) == 3
    expect ask("count /a minutes=1")[1..] == ["requests 15", "missing", "count 15 15 /a"]
  })
}

test "a second, different report isn't counted, and its host is told and is named in answers" {
  with_fleet(["web1", "web2"], () => {
    last = minutes_ago(1)
    resend = "report {last} 20 2\n  6 /b\n  10 /a\nend"
    top = "top minutes=1 until={last}"
    heading = "ok minutes {last} {last}\nrequests 25\nmissing"
    rows = "1 certain 11 11 /b\n2 certain 10 10 /a\nothers 0 2\nend\n"

    report("web1", age: 1, "20 2\n10 /a\n6 /b")
    report("web2", age: 1, "5 0\n5 /b")
    expect send("web1", resend) == "ok duplicate {last}\n"
    expect send("ann", top) == "{heading}\n{rows}"

    expect send("web1", "report {last} 20 2\n30 /a\nend").starts_with("error inconsistent ")
    expect send("ann", top) == "{heading}\n{rows}"

    expect send("web1", "report {last} 20 2\n6 /a\n10 /b\nend") == "ok conflict {last}\n"
    expect send("ann", top) == "{heading} web1:1\nconflicts 1 web1\n{rows}"

    expect send("web1", "report {last} 20 2\n10 /a\n6 /b\nend") == "ok duplicate {last}\n"
    expect send("web1", "report {last} 21 2\n10 /a\n6 /b\nend") == "ok conflict {last}\n"
    expect send("web1", "report {last} 20 3\n10 /a\n6 /b\nend") == "ok conflict {last}\n"
    expect send("ann", top) == "{heading} web1:1\nconflicts 1 web1\n{rows}"

    report("web2", age: 2, "4 0\n4 /b")
    expect send("ann", "count /b minutes=1 until={last - 1}")
      == "ok minutes {last - 1} {last - 1}\nrequests 4\nmissing web1:1\ncount 4 4 /b\nend\n"
    expect send("ann", "count /b minutes=2 until={last}") == """
      ok minutes {last - 1} {last}
      requests 29
      missing web1:2
      conflicts 1 web1
      count 15 15 /b
      end

      """
  })
}

test "an answer counts every conflict in both windows, and names the first three hosts" {
  hosts: [Str] = ["web1", "web2", "web3", "web4", "web5"]
  with_fleet(hosts, () => {
    last = minutes_ago(1)
    for host in hosts {
      report(host, age: 2, "1 0\n1 /a")
      report(host, age: 1, "3 0\n3 /a")
    }

    for host in ["web5", "web4", "web3", "web2"] {
      expect send(host, "report {last - 1} 0 0\nend") == "ok conflict {last - 1}\n"
    }

    expect send("web2", "report {last} 0 0\nend") == "ok conflict {last}\n"
    expect send("ann", "risers minutes=1 until={last}") == """
      ok minutes {last - 1} {last}
      requests 20
      missing web2:2 web3:1 web4:1 web5:1
      conflicts 5 web2 web3 web4
      1 certain 10 10 /a
      others 0 0
      end

      """
  })
}

// The server keeps only one path, so it can't tell by its counts.
test "of any two small reports, the second is a conflict unless it's the same as the first" {
  first = each(0..48)
  with_fleet(["web1"], ["--paths", "1"], () => {
    for second in 0..48 {
      minute = minutes_ago(second)
      (numbers, lines) = small_report(first)
      expect send("web1", "report {minute} {numbers}\n{lines.join("")}end")
        == "ok counted {minute}\n"
      question = "top minutes=1 until={minute}"
      before = send("ann", question)

      (later_numbers, later_lines) = small_report(second)
      later = "report  {minute}\t{later_numbers}\r\n {later_lines.reversed().join("\t0")}end\n"
      if first == second {
        expect send("web1", later) == "ok duplicate {minute}\n"
        expect send("ann", question) == before
      } else {
        expect send("web1", later) == "ok conflict {minute}\n"
        expect send("ann", question)
          == before.replace("missing\n", "missing web1:1\nconflicts 1 web1\n")
      }
    }
  })
}

test "of machines that share a token and send at once, one is counted and the others conflict" {
  with_fleet(["web1"], () => {
    last = minutes_ago(1)
    for i in 0..3 { udp_connect_to("socket{i}", 8090) }
    replies = simulate(only: [], () => {
      tasks.map_index(3, i => {
        send_raw("socket{i}", "{token("web1")} report {last} {i} 0\n{i} /a\nend")
      })
    })

    winner = replies.find("ok counted {last}\n") else panic("none was counted")
    expect replies.count(text => text == "ok conflict {last}\n") == 2
    expect ask("count /a minutes=1")[1..]
      == ["requests {winner}", "missing web1:1", "conflicts 1 web1", "count {winner} {winner} /a"]
  })
}
