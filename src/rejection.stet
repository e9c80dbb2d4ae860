// Why a well-formed request was rejected. The client gets "ERR", the name and the explanation.
pub table Rejection | explanation: Str {
  too_many_fields   | "the plantation has as many fields as it may"
}
