// Who may call, and what each caller can learn.
import server/scenarios
import ../main { with_fleet }
import ../model { fleet }
import ./client { ask, minutes_ago, report, send, send_raw, token, tokens }

with scenarios

test "hosts and operators can ask which minute it is" {
  with_fleet(fleet, () => {
    expect send("web1", "now") == "ok now {Clock.now().seconds() / 60}\n"
    expect send("ann", "now\r\n") == "ok now {Clock.now().seconds() / 60}\n"
    expect send("ann", "now please").starts_with("error bad_arguments ")
    expect send("ann", "dance").starts_with("error unknown_command ")
  })
}

test "a stranger gets at most a short refusal" {
  with_fleet(fleet, () => {
    expect send("stranger", "now") == "error bad_token\n"
    expect send_raw("stranger", "easy-to-guess now") == "error bad_token\n"
    expect send_raw("stranger", "x now") == ""
    expect send_raw("stranger", "error bad_token\n") == ""
    expect send_raw("stranger", "500 some other server didn't understand\n") == ""
    expect send_raw("stranger", [0xff, 0, 1]) == ""
  })
}

test "only an operator can tell what another host reported, and no refusal repeats a token" {
  var heard = List<List<Text>>()
  for list in ["0 0", "900 7\n800 /private"] {
    with_fleet(fleet, ["--paths", "1", "--host-paths", "1"], () => {
      report("web1", age: 1, list)
      own = "report {minutes_ago(1)} 5 0\n5 /a\nend"
      requests = [
        "now",
        "top",
        "risers",
        "count /private",
        "section /private",
        "compare /private /a",
        "where /private",
        "top hosts=nobody",
        "dance",
        own,
        own,
      ]
      heard.push(["web2", "stranger"].flat_map(caller => requests.map(each => send(caller, each))))
    })
  }

  expect heard[0] == heard[1] and not heard[0].any(text => text.contains(token("")))
}

test "a report belongs to the host whose token it carries, wherever it comes from" {
  hosts = "HOST_TOKENS={tokens(["web3", "web1", "web2"])},web3:{token("spare")}"
  with_fleet(fleet, [hosts], () => {
    request = "report {minutes_ago(1)} 5 0\n5 /a\nend"
    expect send_raw("web1", "{token("spare")} {request}").starts_with("ok counted ")
    expect send_raw("web1", "{token("stranger")} {request}") == "error bad_token\n"
    expect send("web3", request).starts_with("ok duplicate ")
    expect ask("count /a minutes=1")[1..] == ["requests 5", "missing web1:1 web2:1", "count 5 5 /a"]
  })
}
