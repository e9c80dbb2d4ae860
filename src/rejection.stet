// Every reason for refusing a well-formed request. The other ERR replies are for a malformed one or
// a failed save (session.stet), and for a connection that's being closed (talk.stet).
import ./calendar { Week }

// The client gets "ERR", the word and the explanation, and then any values that the case holds.
pub table Rejection     | explanation: Str | word: Str = name {
  unknown_command       | "HELP lists the commands"
  forbidden             | "only a manager may do that"
  no_rotation           | "no RIBBONS cover that week"
  no_field              | "there's no such field"
  no_group              | "nothing was tagged in that field in that week"
  wrong_color           | "that isn't the color of that week"
  future                | "that's still in the future"
  group_exists          | "that group is loaded already, and RECOUNT corrects it"
  already_tagged        | "that would change the color of a week that has been tagged"
  already_used          | "more bunches than that are already assigned, harvested or lost"
  too_few               | "there aren't that many such bunches"
  slip_used             | "that slip was used for a different request"
  past                  | "the cutting day has passed"
  too_far               | "the cutting day is over a year away"
  no_limit              | "no LIMITS cover a voyage that long"
  no_draft              | "this session has no such draft"
  stale                 | "the records have changed, so DRAFT or AMEND again"
  short                 | "the draft doesn't fill its shipment, so DRAFT or AMEND with fewer boxes"
  shipment_exists       | "a shipment has that name already"
  no_shipment           | "there's no such shipment"
  too_old               | "a shipment's fruit would be over its age limit"
  too_early             | "that's before the shipment's cutting day"
  harvested             | "that shipment has been harvested"
  no_cursor             | "there's no such cursor"
  cursor_exists         | "that cursor is open already"
  too_many_cursors      | "CLOSE a cursor first"
  too_many_rows         | "narrow the query, or CLOSE a cursor"
  busy                  | "the server is overloaded or stopping"
  too_many_fields       | "the plantation has as many fields as it may"

  // A LOSS without a week. Clients get one word for a missing group, however they named it, but
  // no_group's explanation speaks of a week.
  no_group_of_color
    | "that field has no bunches of that color on the plants, or none in that shipment" | "no_group"
  ambiguous(List<Week>) | "give the week, which could be"

  // A HARVEST with a number.
  wrong_count(Int)      | "that shipment's orders add up to"
}

pub fn Rejection.reply(self) -> Text {
  reply = "ERR {@word} {@explanation}"
  match self {
    :ambiguous(weeks) => "{reply} {weeks.map(week => "{week}").join(" or ")}"
    :wrong_count(total) => "{reply} {total}"
    else => reply
  }
}
