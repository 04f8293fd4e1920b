// The tools under the map.
import icons { Icon }
import ../game
import ../rules/grid { meter }
import ../toolbox { Tool }

live barrow = game.world.land.barrow / meter
live has_moored_cloud = game.world.clouds.any(cloud => cloud.mooring is not none)

pub view Toolbar() {
  <div class="toolbar" role="group" aria-label="Tools">
    for tool in Tool.all {
      <button
        class="tool plain"
        aria-pressed={game.tool == tool}
        data-tip={tool.tip}
        data-tip-keys={tool.shortcut}
        on.click={game.choose_tool(tool)}
      >
        <Icon name={tool.icon}/>
        {tool.title}
      </button>
    }
    <div class="tool-options">
      if game.tool == :rain {
        <button class="small" disabled={not @has_moored_cloud} on.click={game.free_clouds()}>
          <Icon name={icons.wind}/>
          "Free the clouds"
        </button>
      } else {
        <Brush/>
      }
    </div>
    <div class="steps">
      <StepButton
        label="Undo"
        icon={icons.undo_2}
        disabled={not game.can_undo}
        on.click={game.take_back()}
      />
      <StepButton
        label="Redo"
        icon={icons.redo_2}
        disabled={not game.can_redo}
        on.click={game.redo()}
      />
    </div>
  </div>
}

view StepButton(label: Str, icon: icons.Drawing, ...button) {
  <button class="icon ghost" aria-label={label} data-tip={label} ...><Icon name={icon}/></button>
}

view Brush() {
  <input
    type="range"
    aria-label="Brush size"
    min={toolbox.smallest_brush}
    max={toolbox.largest_brush}
    value={game.brush_radius}
    on.input={game.set_brush_radius(value)}
  />
  <small class="barrow" class.warning={@barrow == 0}>
    if @barrow == 0 { "Barrow empty: dig first" } else { "Barrow: {@barrow.with_commas()} m³" }
  </small>
}
