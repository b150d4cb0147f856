// Why a request was refused. A client is sent the case's name and its explanation.
pub table Refusal | explanation: Str {
  unknown_command | "there is no such command"
  bad_arguments   | "those aren't the arguments that this command takes"
}
