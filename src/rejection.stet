// Why a well-formed request was rejected. The client gets "ERR", the name and the explanation.
pub table Rejection | explanation: Str {
  unknown_command   | "HELP lists the commands"
  forbidden         | "only a manager may do that"
  no_rotation       | "no RIBBONS cover that week"
  too_many_fields   | "the plantation has as many fields as it may"
}
