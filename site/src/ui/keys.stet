// The keyboard's shortcuts, and the help that lists them.
import icons { Icon }
import widgets/dialog { Dialog }
import widgets/shortcuts { Command }
import ../game { Tool }
import ../rules/arrangement
import ./shield

type Shortcut = choose(Tool) | resize_brush(Int) | pause | hurry | take_back | redo

const commands: List<Command<Shortcut>> = [
  Command { id: :choose(:rain), label: "Rain", keys: "1" },
  Command { id: :choose(:dig), label: "Dig", keys: "2" },
  Command { id: :choose(:heap), label: "Heap", keys: "3" },
  Command { id: :choose(:push), label: "Push", keys: "4" },
  Command { id: :choose(:smooth), label: "Smooth", keys: "5" },
  Command { id: :choose(:restore), label: "Restore", keys: "6" },
  Command { id: :resize_brush(-1), label: "Smaller brush", keys: "[" },
  Command { id: :resize_brush(1), label: "Larger brush", keys: "]" },
  Command { id: :pause, label: "Pause or play", keys: "p" },
  Command { id: :hurry, label: "Fast forward or play", keys: "f" },
  Command { id: :take_back, label: "Undo", keys: "mod+z" },
  Command { id: :redo, label: "Redo", keys: "mod+shift+z" },
]

var listener = shortcuts.Listener()

pub fn press(event: KeyEvent) {
  match @listener.press(event, commands) else return {
    :choose(tool) => game.choose_tool(tool)
    :resize_brush(change) => game.set_brush_radius(game.brush_radius + change)
    :pause => game.set_speed(if game.speed == :paused { :normal } else { :paused })
    :hurry => game.set_speed(if game.speed == :fast { :normal } else { :fast })
    :take_back => game.take_back()
    :redo => game.redo()
  }
}

pub view HelpButton() {
  var is_open = false

  <button class="icon ghost" aria-label="Help" data-tip="Help" on.click={@is_open = true}>
    <Icon name={icons.circle_question_mark}/>
  </button>
  if @is_open {
    <Dialog
      class="help"
      aria-label="How to play"
      on.close={@is_open = false}
      on.click={shield.raise(event)}
    >
      <h2>"How to play"</h2>
      <p>
        "Move earth and clouds until the map has the arrangement that's asked for, and then see it through a whole year. A lake or an island counts once it covers {arrangement.least_area} m²."
      </p>
      <p>
        "Water fills a hollow until it spills at the lowest gap. The rains raise every lake, and the sun lowers it, though never below the level of the sea."
      </p>
      <p>
        "Drag a cloud to move it, or press anywhere else to call the nearest. Its rain falls where you point, inside its dashed ring, and the cloud is drawn a little north of that."
      </p>
      <p>
        "Restore puts the ground under the brush back as the map began. Mounds sink into the barrow and pits are filled from it, so if it's empty, restore a mound or dig first."
      </p>
      <p>
        "Choose a name in the tree to open its gauge, whose heights are above sea level. A lake's has its level, its high and low water, and the lowest gap on the way to other water. An island's has its summit, and how much stays clear at high water. The map marks the gap, hatches the ground that would flood, and stipples the bed that would dry."
      </p>
      <p>
        "High and low water are the highest and lowest levels of this season and the two before. They're a record and no forecast, so a lake may yet go past them."
      </p>
      <p>"Scroll or pinch to zoom. Drag with two fingers or the right button to pan."</p>
      <p>
        "Without a mouse, Tab to the map. The arrows move a cursor, faster with Shift. Hold Space to use the tool there. Zoom with + and -, and 0 shows the whole map. In the tree, Enter opens a gauge, whose first button goes back to the map."
      </p>
      <shortcuts.Sheet commands={commands}/>
    </Dialog>
  }
}
