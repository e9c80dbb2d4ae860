// Carries out the requests that write. Each edits a copy of the State that's discarded if the
// request is rejected, so none has to undo its earlier edits.
import ./protocol { Command }
import ./state { State }

pub fn run(edit state: State, command: Command) {
  match command {
    :set_field(name, box_yield) => state.set_field(name, box_yield)
    :set_rotation(rotation) => state.set_rotation(rotation)
  }
}
