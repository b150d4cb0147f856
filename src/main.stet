// A UDP collector that merges hosts' shortened top lists into one ranking, with bounds.
//
// One task takes the datagrams in turn and owns all the state, so a panic would lose every count.
must not panic

import cli
import io
import net
import serving
import tasks
import server/config
import ./access
import ./collector { ClockMinute, Collector, History }
import ./minute { max_hosts }
import ./reply
import ./service { Service }

const max_request_size = 65_536

type Capacity = Int where 1 <= it <= 100_000
type HostPaths = Int where 0 <= it <= 1000

// Merges hosts' top lists. HOST_TOKENS and OPERATOR_TOKENS each hold NAME:TOKEN,NAME:TOKEN,...
data Options is cli.Cli {
  listen: net.Address,        // where datagrams arrive
  history: History = 120,     // how many finished minutes to keep
  paths: Capacity = 1000,     // how many paths to keep for each minute
  host_paths: HostPaths = 0,  // how many paths to keep from each host's report
}

fn current_minute() -> ClockMinute { Clock.now().seconds().floor_div(60) }

fn new_service(options: Options) -> Service {
  callers = access.from_environment()
  hosts = callers.fleet()
  if hosts.any(host => host.has(' ')) { fail config.exit_error(2, "a host's name has a space") }
  if hosts.size > max_hosts or not reply.can_name(hosts) {
    fail config.exit_error(2, "the hosts' names wouldn't all fit in one answer")
  }

  Service { callers, state: Collector(hosts, options.history, options.paths, options.host_paths) }
}

// Returns once the task is canceled or the socket fails.
fn serve(socket: net.Socket, edit server: Service) {
  var datagram = List<u8>()
  datagram.reserve(max_request_size + 1)
  loop {
    datagram.clear()
    match Udp.receive(socket, edit datagram, max_request_size) {
      :ok(_, sender) => {
        text = server.respond(datagram, current_minute()) else continue
        _ = Udp.reply(socket, sender, text)  // A client that hears nothing asks again.
      }
      :refused | :timed_out => {}
      :closed | :canceled | :malformed => return
    }
  }
}

fn main() -> u8 {
  options = cli.read<Options>("busiest")
  var server = new_service(options)
  _serving = serving.begin()
  socket = net.listen_udp(options.listen.host, options.listen.port)
  bound = Datagrams.local_address(socket)?.endpoint()
    else return io.report(1, "busiest: the socket has no address")

  Console.line("listening on {options.listen.line_with_port(bound.port)}")
  was_told_to_stop = tasks.cancel_when(
    () => {
      serve(socket, edit server)
      tasks.is_canceled()
    },
    () => { _ = Signal.wait_for_term() },
  )
  if was_told_to_stop { 0 } else { io.report(1, "busiest: the socket failed") }
}
