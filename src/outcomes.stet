// What became of a command that wasn't refused.
import ./calendar { Week }

pub type Outcome =
  | applied
  | applied_to(Week)  // The command left its week out, and the server found this one.
  | repeated          // The same command has used its slip already, so nothing changed.

pub fn Outcome.reply(self) -> Text {
  match self {
    :applied => "OK"
    :applied_to(week) => "OK week={week}"
    :repeated => "OK repeated=yes"
  }
}
