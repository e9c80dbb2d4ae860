// Why a well-formed request was rejected. The client gets "ERR", the name and the explanation.
pub table Rejection | explanation: Str {
  unknown_command   | "HELP lists the commands"
  forbidden         | "only a manager may do that"
  no_rotation       | "no RIBBONS cover that week"
  no_field          | "there's no such field"
  no_group          | "nothing was tagged in that field in that week"
  wrong_color       | "that isn't the color of that week"
  future            | "that's still in the future"
  group_exists      | "that group is loaded already, and RECOUNT corrects it"
  already_tagged    | "that would change the color of a week that has been tagged"
  already_used      | "more bunches than that are already assigned, harvested or lost"
  too_few           | "there aren't that many such bunches"
  slip_used         | "that slip was used for a different request"
  past              | "the cutting day has passed"
  too_far           | "the cutting day is over a year away"
  no_limit          | "no LIMITS cover a voyage that long"
  no_draft          | "this session has no such draft"
  stale             | "the records have changed, so DRAFT or AMEND again"
  short             | "the draft doesn't fill its shipment, so DRAFT or AMEND with fewer boxes"
  shipment_exists   | "a shipment has that name already"
  no_shipment       | "there's no such shipment"
  too_old           | "a shipment's fruit would be over its age limit"
  too_early         | "that's before the shipment's cutting day"
  harvested         | "that shipment has been harvested"
  no_cursor         | "there's no such cursor"
  cursor_exists     | "that cursor is open already"
  too_many_cursors  | "CLOSE a cursor first"
  too_many_rows     | "narrow the query, or CLOSE a cursor"
  busy              | "the server is overloaded or stopping"
  too_many_fields   | "the plantation has as many fields as it may"
}
