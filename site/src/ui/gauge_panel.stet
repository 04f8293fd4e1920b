// The gauge of the lake or island that's chosen in the tree.
import icons { Icon }
import ../game
import ../rules/census
import ../rules/gauge { centimeters }

type Meters = Decimal(2)

fn height_text(height: Int) -> Text { "{Meters.units(centimeters(height))} m" }

// The difference is taken between the figures that are shown, so that they agree.
fn rise_text(height: Int, level: Int) -> Text {
  rise = centimeters(height) - centimeters(level)
  if rise == 0 { return "just at" }
  "{Meters.units(rise.abs())} m {if rise > 0 { "above" } else { "below" }}"
}

expect height_text(32_000) == "-0.80 m" and height_text(39_990) == "0.00 m"
expect rise_text(50_040, 49_960) == "just at" and rise_text(50_050, 50_049) == "0.01 m above"

pub view GaugePanel() {
  if game.gauge is some(reading) {
    <section class="gauge" aria-label="Gauge">
      <header>
        <p class="chosen">"{reading.chosen.name()} is {census.describe(reading.chosen.depth)}."</p>
        <button
          class="icon ghost small"
          aria-label="Go to the map"
          data-tip="Go to the map"
          on.click={Window.focus("map")}
        >
          <Icon name={icons.crosshair}/>
        </button>
        <button
          class="icon ghost small"
          aria-label="Close the gauge"
          data-tip="Close the gauge"
          on.click={game.select(reading.chosen.id)}
        >
          <Icon name={icons.x}/>
        </button>
      </header>
      <dl>
        if reading.island is some(island) {
          <Figure label="Summit" text={height_text(island.summit)}/>
          <Figure
            label="Stays clear"
            text="{island.clear.with_commas()} of {island.area.with_commas()} m²"
          />
        } else {
          <Figure label="Level" text={height_text(reading.level)}/>
          <Figure label="Low water" text={height_text(reading.low_water)}/>
        }
        <Figure label="High water" text={height_text(reading.high_water)}/>
      </dl>
      <p class="outlet">
        if reading.outlet is some(outlet) {
          "{reading.water.name()}'s lowest gap is "
          <b>{height_text(outlet.height)}</b>
          ", "
          <b>{rise_text(outlet.height, reading.level)}</b>
          " its level, and leads to {outlet.into.name()}."
        } else {
          "{reading.water.name()} has no gap."
        }
      </p>
      <p class="key">
        if reading.outlet is not none { <span><i class="gap-mark"></i>"gap"</span> }
        <span><i class="hatch"></i>"floods at high water"</span>
        <span><i class="stipple"></i>"dry at low water"</span>
      </p>
    </section>
  }
}

view Figure(label: Str, text: Str) {
  <div><dt>{label}</dt><dd>{text}</dd></div>
}
