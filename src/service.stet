// Turns a datagram into its reply.
import ./access { Access }
import ./refusal { Refusal }
import ./reply
import ./request { Request }

// `now` is the current minute. Returns none if the datagram gets no reply.
pub fn respond(callers: Access, datagram: [u8], now: Int) -> Text? {
  asked = try request.parse(datagram)
  _ = callers.identify(asked.token) else {
    // Two servers that replied to each other's errors would never stop.
    is_request = asked.command is not none and datagram.size > reply.bad_token.size
    return if is_request { reply.bad_token } else { none }
  }

  run(asked, now) catch reason { reply.refused(reason) }
}

fn run(asked: Request, now: Int) -> Text fails Refusal {
  match asked.command else fail :unknown_command {
    :now => if asked.arguments.is_empty() { reply.now(now) } else { fail :bad_arguments }
  }
}
