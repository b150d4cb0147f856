// A UDP collector that merges hosts' shortened top lists into one ranking, with bounds.
//
// One task takes the datagrams in turn and owns all the state, so a panic would lose every count.
must not panic

import cli
import io
import net
import serving
import tasks
import ./access { Access }
import ./service

const max_request_size = 65_536

// Merges hosts' top lists. HOST_TOKENS and OPERATOR_TOKENS each hold NAME:TOKEN,NAME:TOKEN,...
data Options is cli.Cli {
  listen: net.Address,  // where datagrams arrive
}

fn current_minute() -> Int { Clock.now().seconds().floor_div(60) }

// Returns once the task is canceled or the socket fails.
fn serve(socket: net.Socket, callers: Access) {
  var datagram = List<u8>()
  datagram.reserve(max_request_size + 1)
  loop {
    datagram.clear()
    match Udp.receive(socket, edit datagram, max_request_size) {
      :ok(_, sender) => {
        reply = service.respond(callers, datagram, current_minute()) else continue
        _ = Udp.reply(socket, sender, reply)  // A client that hears nothing asks again.
      }
      :refused | :timed_out => {}
      :closed | :canceled | :malformed => return
    }
  }
}

fn main() -> u8 {
  options = cli.read<Options>("busiest")
  callers = access.from_environment()
  _serving = serving.begin()
  socket = net.listen_udp(options.listen.host, options.listen.port)
  Console.line("listening on {options.listen}")
  was_told_to_stop = tasks.cancel_when(
    () => {
      serve(socket, callers)
      tasks.is_canceled()
    },
    () => { _ = Signal.wait_for_term() },
  )
  if was_told_to_stop { 0 } else { io.report(1, "busiest: the socket failed") }
}
