// Turns a datagram into its reply.
import ./access { Access, Caller }
import ./answer
import ./collector { ClockMinute, Collector }
import ./minute { Received }
import ./question { Question }
import ./refusal { Refusal }
import ./reply
import ./report
import ./request { Command, Request }

pub data Service { callers: Access, state: Collector }

// `now` is the current minute. Returns none if the datagram gets no reply.
pub fn Service.respond(edit self, datagram: [u8], now: ClockMinute) -> Text? {
  // What is filed is the datagram's own report, under the host whose token it carries, and for the
  // minute that it names.
  claim before Collector.accept(state, host, number, filed, at) {
    request.parse(datagram) is some(asked)
      and asked.command == :report
      and (any Access.identify(callers, token) returned some(:host(name)) {
        identical(callers, old @callers) and token == asked.token and state.hosts.get(host) == name
      })
      and asked.arguments[..] is [minute, total, cutoff]
      and minute.to_int() == number
      and report.parse(total, cutoff, asked.body) returns sent
      and identical(sent, filed)
      and identical(state, old @state)
      and at == now
  }

  // A host's well-formed report always reaches the collector.
  claim after Access.identify(_, _) returned some(:host(name)) {
    if request.parse(datagram) is some(asked)
        and asked.command == :report
        and (old @state).hosts.has(name)
        and asked.arguments[..] is [minute, total, cutoff]
        and minute.to_int() is not none
        and report.parse(total, cutoff, asked.body) returns _ {
      Collector.accept called
    }
  }

  // A report that was counted is in the state, and so is a conflict. Nothing else changes that.
  claim Collector.accept.calls.size <= 1
  claim every Collector.accept(_, host, number, filed, _) returned receipt {
    receipt != :counted
      or identical(
        @state.reports(number),
        (old @state).reports(number) + [Received { host, report: filed }],
      )
  }

  claim every Collector.accept(_, host, number, _, _) returned receipt {
    receipt != :conflict
      or (@state.has_conflict(host, number) and @state.has_same_counts(old @state))
  }

  claim Collector.accept returned :counted
    or Collector.accept returned :conflict
    or identical(@state, old @state)

  // The host is told which minute was filed, and what became of its report.
  claim every Collector.accept(_, _, number, _, _) returned receipt {
    result == "ok {receipt.name} {number}\n"
  }

  // Only an operator's token gets an answer. Other replies are the minute, a refusal or a receipt.
  claim before answer.to(_, state, at) {
    request.parse(datagram) is some(asked)
      and Access.identify(token: asked.token) returned some(:operator)
      and identical(state, old @state)
      and at == now
  }

  claim if result is some(text) {
    text == reply.bad_token
      or text == "ok now {now}\n"
      or (any reason: Refusal { text == "error {reason.name} {reason.explanation}\n" })
      or Collector.accept returned _
      or any answer.to(_, _, _) returned found {
        reply.answered(found) returns sent and text == sent
      }
  }

  // An operator's question is put to the collector if it's well formed, and only then.
  claim after Access.identify(_, _) returned some(:operator) {
    if request.parse(datagram) is some(asked) {
      (answer.to called)
        == (question.is_well_formed(asked.command, asked.arguments)
          and asked.body.trim().is_empty())
    }
  }

  // An answer is about exactly the paths that the datagram names, and follows its options.
  claim before answer.to(read, _, _) {
    request.parse(datagram) is some(asked)
      and read.topic.is_named_by(asked.command, asked.arguments)
      and read.scope.is_set_by(question.options_of(asked.command, asked.arguments))
  }

  // Whatever follows a known token, there's a reply. Silence would look like a lost datagram.
  claim if datagram.cut('\n').0.word_list().first() is some(word) and word.utf8() is some(first) {
    Access.identify(token: first) called
  }

  claim if Access.identify returned some(_) { result is not none }

  // A stranger who forges a sender's address can't amplify a flood.
  claim if result is some(text) and not Access.identify returned some(_) {
    text == reply.bad_token and text.size < datagram.size
  }

  asked = try request.parse(datagram)
  caller = @callers.identify(asked.token) else {
    // Two servers that replied to each other's errors would never stop.
    is_request = asked.command is not none and datagram.size > reply.bad_token.size
    return if is_request { reply.bad_token } else { none }
  }

  @run(caller, asked, now) catch reason { reply.refused(reason) }
}

fn Service.run(edit self, caller: Caller, asked: Request, now: ClockMinute) -> Text fails Refusal {
  claim if fails or caller is :operator { identical(@state, old @state) }

  command = asked.command else fail :unknown_command
  if command != :report and not asked.body.trim().is_empty() { fail :bad_arguments }
  match (command, caller) {
    (:now, _) => if asked.arguments.is_empty() { reply.now(now) } else { fail :bad_arguments }
    (:report, :host(name)) => @take_report(name, asked, now)
    (:report, :operator) | (_, :host(_)) => fail :forbidden
    (_, :operator) => @ask(question.parse(command, asked.arguments), now)
  }
}

fn Service.take_report(edit self, name: Text, asked: Request, now: ClockMinute) -> Text
    fails Refusal {
  host = @state.hosts.find(name) else fail :forbidden
  [minute, total, cutoff] = asked.arguments[..] else fail :bad_arguments
  number = minute.to_int() else fail :bad_arguments
  receipt = @state.accept(host, number, report.parse(total, cutoff, asked.body), now)
  reply.received(receipt, number)
}

fn Service.ask(self, asked: Question, now: ClockMinute) -> Text fails Refusal {
  reply.answered(answer.to(asked, @state, now))
}
