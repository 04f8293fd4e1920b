// Help: how to play, and a list of the shortcuts.
import icons { Icon }
import widgets/dialog { Dialog }
import widgets/shortcuts
import ../rules/arrangement
import ./keys
import ./shield

pub view HelpButton() {
  var is_open = false

  <button class="icon ghost" aria-label="Help" data-tip="Help" on.click={@is_open = true}>
    <Icon name={icons.circle_question_mark}/>
  </button>
  if @is_open {
    <Dialog
      class="help"
      aria-label="How to play"
      on.close={@is_open = false}
      on.click={shield.raise(event)}
    >
      <h2>"How to play"</h2>
      <p>
        "Move earth and clouds until the map has the arrangement that's asked for, and then see it through a whole year. A lake or an island counts once it covers {arrangement.least_area} m²."
      </p>
      <p>
        "Water fills a hollow until it spills at the lowest gap. The rains raise every lake, and the sun lowers it, though never below the level of the sea."
      </p>
      <p>
        "Drag a cloud to move it, or press anywhere else to call the nearest. Its rain falls where you point, inside its dashed ring, and the cloud is drawn a little north of that."
      </p>
      <p>
        "Restore puts the ground under the brush back as the map began. Mounds sink into the barrow and pits are filled from it, so if it's empty, restore a mound or dig first."
      </p>
      <p>
        "Choose a name in the tree to open its gauge, whose heights are above sea level. A lake's has its level, its high and low water, and the lowest gap on the way to other water. An island's has its summit, and how much stays clear at high water. The map marks the gap, hatches the ground that would flood, and stipples the bed that would dry."
      </p>
      <p>
        "High and low water are the highest and lowest levels of this season and the two before. They're a record and no forecast, so a lake may yet go past them."
      </p>
      <p>"Scroll or pinch to zoom. Drag with two fingers or the right button to pan."</p>
      <p>
        "Without a mouse, Tab to the map. The arrows move a cursor, faster with Shift. Hold Space to use the tool there. Zoom with + and -, and 0 shows the whole map. In the tree, Enter opens a gauge, whose first button goes back to the map."
      </p>
      <shortcuts.Sheet commands={keys.commands}/>
    </Dialog>
  }
}
