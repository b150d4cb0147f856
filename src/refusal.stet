// Why a request was refused. A client is sent the case's name and its explanation.
pub table Refusal | explanation: Str {
  unknown_command | "there is no such command"
  forbidden       | "only hosts may report, and only operators may ask"
  bad_arguments   | "those aren't the arguments that this command takes"
  bad_list        | "a list is lines of COUNT PATH, and then a line that says end"
  bad_count       | "a count is a whole number from 0 to 10000000000"
  bad_path        | "a path is at most 1024 bytes of printable UTF-8"
  repeated_path   | "a path is listed twice"
  inconsistent    | "the counts, the cutoff and the total can't all be true"
  in_future       | "that minute hasn't begun"
  too_old         | "that reaches back further than the history that is kept"
  not_kept        | "that needs the hosts' own lists, and the server's --host-paths is 0"
  unknown_host    | "an item of hosts= matches no host"
  too_large       | "the answer doesn't fit in a datagram, so ask with a lower limit"
}
