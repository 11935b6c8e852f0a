// The keyboard's shortcuts.
import widgets/shortcuts { Command }

import ./session
import ./shaping/tools { Tool }
import ./studio/bench { Order }
import ./toolbox
import ./words

pub type Shortcut = pick(Tool) | resize(Int) | send(Order)

// An arrow key turns the view by this many radians.
const nudge = 0.15

const all_tools = tools.kneading_tools + tools.cutting_tools

pub const commands: List<Command<Shortcut>> = List.filled_by(all_tools.size, picking) + [
  Command { id: :resize(-1), label: "Smaller tool", keys: "[" },
  Command { id: :resize(1), label: "Larger tool", keys: "]" },
  Command { id: :send(:turn(-nudge, 0.0)), label: "Turn left", keys: "left" },
  Command { id: :send(:turn(nudge, 0.0)), label: "Turn right", keys: "right" },
  Command { id: :send(:turn(0.0, -nudge)), label: "Tip up", keys: "up" },
  Command { id: :send(:turn(0.0, nudge)), label: "Tip down", keys: "down" },
  Command { id: :send(:undo), label: "Undo", keys: "mod+z" },
  Command { id: :send(:redo), label: "Redo", keys: "mod+shift+z" },
  Command { id: :send(:cancel), label: "Call off a move", keys: "escape" },
]

fn picking(place: Int) -> Command<Shortcut> {
  tool = all_tools[place]
  Command { id: :pick(tool), label: words.tool_name(tool), keys: "{place + 1}" }
}

var listener = shortcuts.Listener()

pub fn press(event: KeyEvent) {
  shortcut = @listener.press(event, commands) else return
  match shortcut {
    :pick(tool) => toolbox.pick(tool)
    :resize(by) => toolbox.resize(by)
    :send(order) => session.send(order)
  }
}
