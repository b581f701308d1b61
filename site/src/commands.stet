// What the keys do.
import widgets/shortcuts { Command }
import ./carrying
import ./editor
import ./grid { Heading }
import ./selection

pub type Action = undo | redo | cancel | turn | turn_back | swing_foot | remove | nudge(Heading)

pub const page_commands: List<Command<Action>> = [
  Command { id: :cancel, label: "Put back what's in hand", keys: "escape" },
  Command { id: :undo, label: "Undo", keys: "mod+z" },
  Command { id: :redo, label: "Redo", keys: "mod+shift+z" },
]

// These need the focus to be at the table, since the slider and the tabs use the arrows too.
pub const part_commands: List<Command<Action>> = [
  Command { id: :turn, label: "Turn the part", keys: "r" },
  Command { id: :turn_back, label: "Turn it back", keys: "shift+r" },
  Command { id: :swing_foot, label: "Swing its foot", keys: "f" },
  Command { id: :remove, label: "Remove it", keys: "delete" },
  Command { id: :remove, label: "Remove it", keys: "backspace" },
  Command { id: :nudge(:north), label: "Move it north", keys: "up" },
  Command { id: :nudge(:south), label: "Move it south", keys: "down" },
  Command { id: :nudge(:west), label: "Move it west", keys: "left" },
  Command { id: :nudge(:east), label: "Move it east", keys: "right" },
]

pub fn run(action: Action) {
  if carrying.cargo is not none { return run_while_carrying(action) }
  match action {
    :undo => editor.undo()
    :redo => editor.redo()
    :cancel => selection.clear()
    :turn => selection.turn()
    :turn_back => selection.turn_back()
    :swing_foot => selection.swing_foot()
    :remove => selection.remove()
    :nudge(heading) => selection.nudge(heading)
  }
}

fn run_while_carrying(action: Action) {
  match action {
    :turn => carrying.turn(1)
    :turn_back => carrying.turn(-1)
    :nudge(heading) => carrying.nudge(heading)
    :undo | :cancel | :remove => carrying.cancel()
    :redo | :swing_foot => {}
  }
}
