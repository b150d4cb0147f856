// Turns a datagram into its reply.
import ./access { Access, Caller }
import ./answer
import ./collector { ClockMinute, Collector }
import ./question { Question }
import ./refusal { Refusal }
import ./reply
import ./report
import ./request { Command, Request }

pub data Service { callers: Access, state: Collector }

// `now` is the current minute. Returns none if the datagram gets no reply.
pub fn Service.respond(edit self, datagram: [u8], now: ClockMinute) -> Text? {
  asked = try request.parse(datagram)
  caller = @callers.identify(asked.token) else {
    // Two servers that replied to each other's errors would never stop.
    is_request = asked.command is not none and datagram.size > reply.bad_token.size
    return if is_request { reply.bad_token } else { none }
  }

  @run(caller, asked, now) catch reason { reply.refused(reason) }
}

fn Service.run(edit self, caller: Caller, asked: Request, now: ClockMinute) -> Text fails Refusal {
  claim if fails or caller is :operator { identical(@state, old @state) }

  command = asked.command else fail :unknown_command
  match (command, caller) {
    (:now, _) => if asked.arguments.is_empty() { reply.now(now) } else { fail :bad_arguments }
    (:report, :host(name)) => @take_report(name, asked, now)
    (:report, :operator) | (_, :host(_)) => fail :forbidden
    (:count, :operator) => @ask(question.parse_count(asked.arguments), now)
    (:compare, :operator) => @ask(question.parse_compare(asked.arguments), now)
    (:top, :operator) => @ask(question.parse_ranking(:top, asked.arguments), now)
    (:risers, :operator) => @ask(question.parse_ranking(:risers, asked.arguments), now)
  }
}

fn Service.take_report(edit self, name: Text, asked: Request, now: ClockMinute) -> Text
    fails Refusal {
  host = @state.hosts.find(name) else fail :forbidden
  [minute, total, cutoff] = asked.arguments[..] else fail :bad_arguments
  number = minute.to_int() else fail :bad_arguments
  receipt = @state.accept(host, number, report.parse(total, cutoff, asked.body), now)
  reply.received(receipt, number)
}

fn Service.ask(self, asked: Question, now: ClockMinute) -> Text fails Refusal {
  reply.answered(answer.to(asked, @state, now))
}
