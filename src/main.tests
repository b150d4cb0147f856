// These tests run the real main on a simulated network and clock.
import server/scenarios { checkpoint, send_sigterm, udp_connect_to, write_bytes }

with scenarios

fn token(caller: Str) -> Text { "{caller}-0123456789abcdef" }

fn tokens(callers: [Str]) -> Text { callers.map(caller => "{caller}:{token(caller)}").join(",") }

// The fleet is web1, web2 and web3, and ann is an operator.
fn with_server(scenario: fn()) {
  hosts = "HOST_TOKENS={tokens(["web1", "web2", "web3"])}"
  operators = "OPERATOR_TOKENS={tokens(["ann"])},bob:easy-to-guess"
  scenarios.run(main, settings: ["--listen", "127.0.0.1:8090", hosts, operators], () => {
    for caller in ["web1", "web2", "web3", "ann", "stranger"] { udp_connect_to(caller, 8090) }
    scenario()
  })
}

fn send_raw(caller: Str, datagram: [u8]) -> Text {
  write_bytes(caller, datagram, 100ms).bytes().utf8_lossy()
}

fn send(caller: Str, request: Str) -> Text { send_raw(caller, "{token(caller)} {request}") }

test "hosts and operators can ask which minute it is" {
  with_server(() => {
    expect send("web1", "now") == "ok now {Clock.now().seconds() / 60}\n"
    expect send("ann", "now\r\n") == "ok now {Clock.now().seconds() / 60}\n"
    expect send("ann", "now please").starts_with("error bad_arguments ")
    expect send("ann", "dance").starts_with("error unknown_command ")
  })
}

test "a stranger gets at most a short refusal" {
  with_server(() => {
    expect send("stranger", "now") == "error bad_token\n"
    expect send_raw("stranger", "easy-to-guess now") == "error bad_token\n"
    expect send_raw("stranger", "x now") == ""
    expect send_raw("stranger", "error bad_token\n") == ""
    expect send_raw("stranger", "500 some other server didn't understand\n") == ""
    expect send_raw("stranger", [0xff, 0, 1]) == ""
  })
}

test "SIGTERM stops the server cleanly" {
  with_server(() => {
    since = checkpoint()
    send_sigterm()
    expect since.exit_codes() == [0]
  })
}
