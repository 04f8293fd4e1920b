// The keyboard's shortcuts.
import widgets/shortcuts { Command }
import ../game { Tool }

pub type Shortcut = choose(Tool) | resize_brush(Int) | pause | hurry | take_back

pub const commands: List<Command<Shortcut>> = [
  Command { id: :choose(:rain), label: "Rain", keys: "1" },
  Command { id: :choose(:dig), label: "Dig", keys: "2" },
  Command { id: :choose(:heap), label: "Heap", keys: "3" },
  Command { id: :choose(:push), label: "Push", keys: "4" },
  Command { id: :choose(:smooth), label: "Smooth", keys: "5" },
  Command { id: :resize_brush(-1), label: "Smaller brush", keys: "[" },
  Command { id: :resize_brush(1), label: "Larger brush", keys: "]" },
  Command { id: :pause, label: "Pause or play", keys: "p" },
  Command { id: :hurry, label: "Fast forward or play", keys: "f" },
  Command { id: :take_back, label: "Undo", keys: "mod+z" },
]

var listener = shortcuts.Listener()

pub fn press(event: KeyEvent) {
  match @listener.press(event, commands) else return {
    :choose(tool) => game.choose_tool(tool)
    :resize_brush(change) => game.set_brush_radius(game.brush_radius + change)
    :pause => game.set_speed(if game.speed == :paused { :normal } else { :paused })
    :hurry => game.set_speed(if game.speed == :fast { :normal } else { :fast })
    :take_back => game.take_back()
  }
}
