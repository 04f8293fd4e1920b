// The keyboard's shortcuts.
import widgets/shortcuts { Command }
import ../game
import ../toolbox { Tool }

pub type Shortcut = choose(Tool) | resize_brush(Int) | pause | hurry | take_back | redo

fn command_for(tool: Tool) -> Command<Shortcut> {
  Command { id: :choose(tool), label: tool.title, keys: tool.shortcut }
}

pub const commands: List<Command<Shortcut>> = Tool.all.map(command_for) + [
  Command { id: :resize_brush(-1), label: "Smaller brush", keys: "[" },
  Command { id: :resize_brush(1), label: "Larger brush", keys: "]" },
  Command { id: :pause, label: "Pause or play", keys: "p" },
  Command { id: :hurry, label: "Fast forward or play", keys: "f" },
  Command { id: :take_back, label: "Undo", keys: "mod+z" },
  Command { id: :redo, label: "Redo", keys: "mod+shift+z" },
]

var listener = shortcuts.Listener()

pub fn press(event: KeyEvent) {
  match @listener.press(event, commands) else return {
    :choose(tool) => game.choose_tool(tool)
    :resize_brush(change) => game.set_brush_radius(game.brush_radius + change)
    :pause => game.set_speed(if game.speed == :paused { :normal } else { :paused })
    :hurry => game.set_speed(if game.speed == :fast { :normal } else { :fast })
    :take_back => game.take_back()
    :redo => game.redo()
  }
}
