// `risers`, plain and paired.
import server/scenarios
import ../main { with_fleet }
import ../model { fleet }
import ./client { ask, minutes_ago, number, regions, report, send, ten_hosts }

with scenarios

// Each of ten hosts has had 8% more for /home in the last five minutes. Five have yet to send the
// last of those.
fn report_with_five_hosts_late() {
  for at, host in ten_hosts {
    for age in 6..=11 { report(host, age, "1001 0\n1000 /home\n1 /rare") }
    for age in 1 + at / 5..=5 { report(host, age, "1082 0\n1080 /home\n2 /rare") }
  }
}

test "risers are ranked by how much they have surely grown" {
  with_fleet(fleet, () => {
    report("web1", age: 3, "1000 10\n500 /home\n300 /old")
    report("web1", age: 2, "1000 20\n510 /home\n200 /new")
    report("web2", age: 2, "0 0")
    expect ask("risers minutes=1")[1..] == [
      "requests 2000",
      "missing web2:1 web3:2",
      "1 certain 190 200 /new",
      "2+ unsure 10 10 /home",
      "3+ unsure -300 -280 /old",
      "others -10 20",
    ]
    expect ask("risers minutes=60 limit=1")[3] == "1 certain 1010 1010 /home"
    expect send("ann", "risers minutes={each(61, Int.max_value())}").starts_with("error too_old ")
  })
}

test "plain risers leave out the minute that hosts are still reporting" {
  with_fleet(ten_hosts, ["--host-paths", "5"], () => {
    report_with_five_hosts_late()
    last = minutes_ago(1)
    heading = "ok minutes {last - 10} {last - 1} | requests 103340 | missing"
    rows = "1 certain 3200 3200 /home | 2 certain 40 40 /rare | others 0 0"
    expect ask("risers").join(" | ") == "{heading} | {rows}"
    expect ask("risers hosts=*").join(" | ") == "{heading} | hosts 10 | {rows}"
  })
}

test "other questions, and risers with until or paired, take in the last finished minute" {
  with_fleet(ten_hosts, ["--host-paths", "5"], () => {
    report_with_five_hosts_late()
    last = minutes_ago(1)
    expect ask("risers until={last}").join(" | ")
      == "ok minutes {last - 9} {last} | requests 98740 | missing h5:1 h6:1 h7:1 h8:1 h9:1 | "
        + "1 certain 40 40 /rare | 2+ unsure -1400 -1400 /home | others 0 0"
    paired = ask("risers paired=yes")
    expect paired[0] == "ok minutes {last - 9} {last}"
    expect paired[3..5] == ["pairs 45 50", "1 certain 3600 3600 /home"]
    for question in ["top", "count /home", "where /home", "section /", "compare /home /rare"] {
      expect send("ann", question).starts_with("ok minutes {last - 4} {last}\n")
    }
  })
}

test "plain risers end at the last finished minute if they fit in the history only there" {
  (kept, minutes, first, end) =
    each((120, 59, 118, 1), (120, 60, 119, 0), (3, 1, 2, 1), (2, 1, 1, 0))
  with_fleet(fleet, ["--history", "{kept}"], () => {
    last = minutes_ago(1)
    expect send("ann", "risers minutes={minutes}")
      .starts_with("ok minutes {last - first} {last - end}\n")
    expect send("ann", "risers minutes=61").starts_with("error too_old ")
    expect send("ann", "risers minutes=60 until={last - 1}").starts_with("error too_old ")
  })
}

// Each bit of `late` is a host that has yet to send the last finished minute.
test "steady traffic doesn't move in plain risers, whichever hosts are still to report" {
  (late, minutes, option) = (each(0..8), each(1, 2), each("", "hosts=*"))
  with_fleet(fleet, ["--history", "5", "--host-paths", "1"], () => {
    for at, host in fleet {
      for age in 1 + (late >> at) % 2..=5 { report(host, age, "{at + 1} 0\n{at + 1} /a") }
    }

    lines = ask("risers minutes={minutes} {option}")
    expect lines.last_items(2) == ["1+ unsure 0 0 /a", "others 0 0"] and lines[2] == "missing"
  })
}

test "paired risers leave out both reports of a pair if either is lost or in conflict" {
  with_fleet(regions, ["--host-paths", "2"], () => {
    last = minutes_ago(1)
    for host in ["eu1", "eu2", "us1"] {
      if host != "us1" { report(host, age: 4, "100 0\n100 /home") }
      report(host, age: 3, "100 0\n100 /home")
      for age in [2, 1] { report(host, age, "110 0\n100 /home\n10 /sale") }
    }

    window = "ok minutes {last - 3} {last}"
    expect ask("risers minutes=2 until={last}").join(" | ")
      == "{window} | requests 1160 | missing us1:1 | 1 certain 100 100 /home | "
        + "2 certain 60 60 /sale | others 0 0"
    expect ask("risers minutes=2 until={last} paired=yes").join(" | ")
      == "{window} | requests 1050 | missing us1:1 | pairs 5 6 | 1 certain 50 50 /sale | "
        + "2+ unsure 0 0 /home | others 0 0"

    expect send("eu2", "report {last} 0 0\nend") == "ok conflict {last}\n"
    expect ask("risers paired=yes hosts=eu* minutes=2 until={last}").join(" | ")
      == "{window} | requests 630 | missing eu2:1 | conflicts 1 eu2 | hosts 2 | pairs 3 4 | "
        + "1 certain 30 30 /sale | 2+ unsure 0 0 /home | others 0 0"
    expect send("ann", "risers paired=yes hosts=us1 minutes=1 until={last - 2}") == """
      ok minutes {last - 3} {last - 2}
      requests 0
      missing us1:1
      hosts 1
      pairs 0 1
      others 0 0
      end

      """
  })
}

// Each bit of `lost` is one of eight reports. The two minutes of a window differ, as do the hosts.
test "steady traffic never surely rises or falls in paired risers, whichever reports are lost" {
  lost = each(0..256)
  with_fleet(["web0", "web1"], ["--host-paths", "2"], () => {
    for at in 0..8 {
      if (lost >> at) % 2 == 1 { continue }
      busy = 100 * (1 + at % 4)
      report("web{at % 2}", age: 1 + at / 2, "{busy + 9} 0\n{busy} /a\n5 /b{at % 4}\n4 /c")
    }

    lines = ask("risers paired=yes minutes=2")
    used = [0, 1, 2, 3].count(at => (lost >> at) % 2 == 0 and (lost >> (at + 4)) % 2 == 0)
    expect lines[3] == "pairs {used} 4" and lines.size == 5 + used + min(used, 1)
    for line in lines[4..] {
      words = line.words().list()
      bounds = if words[0] == "others" { words[1..] } else { words[2..] }
      expect number(bounds[0]) <= 0 <= number(bounds[1])
    }
  })
}

test "plain risers use the hosts' own lists only if hosts are chosen" {
  with_fleet(["a", "b"], ["--host-paths", "1"], () => {
    window = "ok minutes {minutes_ago(3)} {minutes_ago(2)}"
    report("a", age: 3, "20 2\n10 /x\n6 /y")
    report("a", age: 2, "40 3\n25 /y\n9 /x")
    report("b", age: 2, "50 0\n50 /x")
    expect ask("risers minutes=1 hosts=a").join(" | ")
      == "{window} | requests 60 | missing | hosts 1 | "
        + "1 certain 19 25 /y | 2+ unsure -10 -1 /x | others -6 9"
    expect ask("risers minutes=1").join(" | ")
      == "{window} | requests 110 | missing b:1 | "
        + "1 certain 49 49 /x | 2 certain 19 19 /y | others -2 3"
  })
}
