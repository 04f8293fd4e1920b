// The tools under the map.
import icons { Icon }
import ../game { Tool }
import ../rules/grid { meter }

live barrow = game.world.land.barrow / meter
live has_moored_cloud = game.world.clouds.any(cloud => cloud.mooring is not none)

table icon_of(tool: Tool) -> icons.Drawing {
  :rain    => icons.cloud_rain
  :dig     => icons.shovel
  :heap    => icons.mountain
  :push    => icons.hand
  :smooth  => icons.blend
  :restore => icons.eraser
}

table tip_for(tool: Tool) -> Str {
  :rain    => "Drag a cloud, or press the map to call the nearest one"
  :dig     => "Hold to dig earth into the barrow"
  :heap    => "Hold to tip earth out of the barrow"
  :push    => "Drag to plow the earth along"
  :smooth  => "Hold to even out the ground"
  :restore => "Hold to put the ground back as the map began"
}

pub view Toolbar() {
  <div class="toolbar" role="group" aria-label="Tools">
    for index, tool in Tool.all key index {
      <button
        class="tool plain"
        aria-pressed={game.tool == tool}
        data-tip={tip_for(tool)}
        data-tip-keys="{index + 1}"
        on.click={game.choose_tool(tool)}
      >
        <Icon name={icon_of(tool)}/>
        {tool.title}
      </button>
    }
    <div class="tool-options">
      if game.tool == :rain {
        <button class="small" disabled={not @has_moored_cloud} on.click={game.free_clouds()}>
          <Icon name={icons.wind}/>
          "Free the clouds"
        </button>
      } else {
        <Brush/>
      }
    </div>
    <div class="steps">
      <StepButton
        label="Undo"
        icon={icons.undo_2}
        disabled={not game.can_undo}
        on.click={game.take_back()}
      />
      <StepButton
        label="Redo"
        icon={icons.redo_2}
        disabled={not game.can_redo}
        on.click={game.redo()}
      />
    </div>
  </div>
}

view StepButton(label: Str, icon: icons.Drawing, ...button) {
  <button class="icon ghost" aria-label={label} data-tip={label} ...><Icon name={icon}/></button>
}

view Brush() {
  <input
    type="range"
    aria-label="Brush size"
    min="2"
    max="9"
    value={game.brush_radius}
    on.input={game.set_brush_radius(value)}
  />
  <small class="barrow" class.warning={@barrow == 0}>
    if @barrow == 0 { "Barrow empty: dig first" } else { "Barrow: {@barrow.with_commas()} m³" }
  </small>
}
