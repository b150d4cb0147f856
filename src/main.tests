// Starts the real main on a simulated network and clock, and tests its settings and its signals.
// The tests of its replies are in scenes/.
import json
import server/scenarios { checkpoint, send_sigterm, start_command, udp_connect_to }
import ./model { fleet }
import ./scenes/client { ask, send_raw, token, tokens }

with scenarios

// Each of these hosts has a token, and ann is an operator. An option that is NAME=VALUE replaces
// that environment variable.
fn settings(hosts: [Str], options: [Str]) -> List<Text> {
  variables: List<Text> = ["HOST_TOKENS={tokens(hosts)}", "OPERATOR_TOKENS={tokens(["ann"])}"]
  variables + options.map(option => copy option)
}

// Starts the server, and gives each host, ann and a stranger a socket of that name.
pub fn with_fleet(hosts: [Str], options: [Str] = [], scenario: fn()) {
  scenarios.run(main, settings: settings(hosts, ["--listen", "127.0.0.1:8090"] + options), () => {
    for caller in hosts + ["ann", "stranger"] { udp_connect_to(caller, 8090) }
    scenario()
  })
}

// Starts the server with settings that it may refuse, and runs the scenario unless it does.
fn starts_with(variables: [Str], flags: Str = "", scenario: fn()) -> Bool {
  var has_started = false
  scenarios.run(main, autostart: false, settings: settings(["web1"], variables), () => {
    server = start_command("--listen 127.0.0.1:8090 {flags}")
    scenarios.wait(1s)
    if server.exit_code() is some(code) {
      expect code == 2 and not server.stderr().contains("0123456")
    } else {
      has_started = true
      udp_connect_to("ann", 8090)
      scenario()
    }
  })

  has_started
}

table Mark  | text: Str {
  nothing   | ""
  comma     | ","
  space     | " "
  tab       | "\t"
  semicolon | ";"
  colon     | ":"
  bar       | "|"
  accent    | "é"
}

test "the server doesn't start if a comma is missing, or a token could never be used" {
  wrong = each(
    "web1:{token("web1")} web2:{token("web2")}",
    "web1:{token("web1")};web2:{token("web2")}",
    "web1:0123456789abcde",
    "web1:0123456789 abcdef",
    `{"0123456789abcde":"web1"}`,
  )
  expect not starts_with(["HOST_TOKENS={wrong}"], () => {})
  expect not starts_with(["HOST_TOKENS={tokens(["web3"])}", "OPERATOR_TOKENS={wrong}"], () => {})
}

// The second of three callers has a token of about the shortest size, with a mark inside or after.
test "if the server starts, every caller that was listed can call, and every host is in the fleet" {
  are_hosts = each(true, false)
  is_json = each(false, true)
  inside = each(Mark.all)
  between = if is_json or inside != :nothing { Mark.comma } else { each(Mark.all) }
  odd = "0123456{inside.text}".pad_end(each(15, 16), 'x')
  listed = if is_json {
    json.encode(Map.of_pairs([(token("a"), "a"), (odd, "b"), (token("c"), "c")]))
  } else {
    "a:{token("a")},b:{odd}{between.text}c:{token("c")}"
  }

  variable = if are_hosts { "HOST_TOKENS" } else { "OPERATOR_TOKENS" }
  has_started = starts_with(["{variable}={listed}"], () => {
    for each_token in [token("a"), odd, token("c")] {
      expect send_raw("ann", "{each_token} now").starts_with("ok now ")
    }

    if are_hosts { expect ask("top")[2] == "missing a:5 b:5 c:5" }
  })

  is_plain =
    inside is :nothing | :semicolon | :bar | :accent or (is_json and inside is :comma | :colon)
  expect has_started == (odd.size >= 16 and is_plain and between == :comma)
}

test "--host-paths is from 0 to 1,000" {
  paths = each(-1, 0, 1000, 1001)
  expect starts_with([], "--host-paths {paths}", () => {}) == (0 <= paths <= 1000)
}

test "SIGTERM stops the server cleanly" {
  with_fleet(fleet, () => {
    since = checkpoint()
    send_sigterm()
    expect since.exit_codes() == [0]
  })
}
