// The family through time, drawn like the lines on a railway map. The SVG's units are steps across,
// so it scrolls just by moving its viewBox. Each lane that's in use gets a row.
import browser
import ../game
import ../rules/lineage { Lineage, Strand, Tie, span }
import ../rules/seasons { season_steps }
import ./rows as layout { Height, name_height }
import ./swatch

// How many steps a split or a merger takes to curve from one lane to the other.
const bend = 30

// A region that's this large is always shown.
const large_area = 300

// The picture's height, which is also that of its viewBox.
var height: Height = 8 * name_height

fn is_notable(strand: Strand, selected: Size?) -> Bool {
  strand.area >= large_area or strand.member.id == selected
}

live now = game.report.time
live strands = game.report.lineage.eventful(strand => is_notable(strand, game.selected))
live lanes = lanes_of(@strands)

// For each row, the strand that reaches the present, if one does.
live ends = ends_of(game.report.lineage, @lanes)
live chosen_row = @ends.find_where(end => end is some(strand) and strand.member.id == game.selected)
live rows = layout.lay_out(@ends.map(end => end?.area), @chosen_row, @height)

// The picture takes in more time as there's more to show.
live start = @now - @now.clamp(span / 4, span)

fn lanes_of(shown: [Strand]) -> List<Int> {
  Map.of(shown, strand => (strand.lane, true)).keys().sorted()
}

fn ends_of(lineage: Lineage, shown: [Int]) -> List<Strand?> {
  by_lane = Map.of(lineage.living.values(), strand => (strand.lane, strand))
  shown.map(lane => by_lane.get(lane))
}

fn middle_of(lane: Int) -> Int { @rows[@lanes.partition_point(other => other < lane)].middle }

// A name is rounded up to whole pixels. A picture that's hidden keeps the height that it had.
fn measure(picture: HTMLElement) {
  line_height = window.get_computed_style(picture).get_property_value("line-height")
  name_pixels = line_height.strip_suffix("px")?.to_float() else return
  names = picture.get_bounding_client_rect().height / name_pixels.ceil()
  @height = Height.of((names * F64(name_height)).to_int() else return) else return
}

pub view Timeline() {
  <section class="timeline">
    <Legend/>
    <div class="strands" on.mount={ResizeObserver(_ => measure(element)).observe(element)}>
      <svg
        viewBox="{@start} 0 {@now - @start} {@height}"
        preserveAspectRatio="none"
        role="img"
        aria-label="Splits, mergers and spills through time"
      >
        for season in @start.floor_div(season_steps)..=@now / season_steps {
          <rect
            class={if season % 2 == 0 { "wet" } else { "dry" }}
            x={season * season_steps}
            width={season_steps}
            height={@height}
          />
        }
        for k, strand in @strands key k { <StrandLine strand={strand}/> }
        for tie in game.report.lineage.ties key tie.event.number { <TiePath tie={tie}/> }
      </svg>
      for k, row in @rows key k {
        if row.is_named and @ends[k] is some(strand) {
          <span style.top="{F64(row.middle) * 100.0 / F64(@height)}%">{strand.member.name()}</span>
        }
      }
    </div>
  </section>
}

view Legend() {
  <div class="legend">
    <h2>"Lineage"</h2>
    <p>
      <svg viewBox="0 0 24 12" aria-hidden="true">
        <path d="M 1 2 H 23 M 4 2 C 12 2 8 10 16 10 H 23"/>
      </svg>
      "split"
    </p>
    <p>
      <svg viewBox="0 0 24 12" aria-hidden="true">
        <path d="M 1 2 H 23 M 1 10 H 8 C 16 10 12 2 20 2"/>
      </svg>
      "merger"
    </p>
    <p>
      <svg viewBox="0 0 24 12" aria-hidden="true">
        <path d="M 1 2 H 23 M 1 10 H 23 M 12 4.5 V 5.5"/><circle cx="12" cy="10" r="2"/>
      </svg>
      "spill"
    </p>
  </div>
}

view StrandLine(strand: Strand) {
  (red, green, blue) = swatch.channels(strand.member.depth)

  from = if strand.from == 0 { @start } else { strand.from }

  <path
    class="strand"
    class.selected={strand.member.id == game.selected}
    d="M {from} {middle_of(strand.lane)} H {strand.until}"
    stroke="rgb({red} {green} {blue})"
    stroke-width={min(1.5 + F64(strand.area).sqrt() / 9.0, 5.0)}
    data-tip={strand.member.name()}
  />
}

view TiePath(tie: Tie) {
  (red, green, blue) = swatch.channels(tie.event.who.depth)
  (time, own, other) = (tie.event.time, middle_of(tie.own_lane), middle_of(tie.other_lane))

  // A split curves in from the past, a merger curves off into the future, and a spill is straight.
  reach = match tie.event.change {
    :split_from(_) => -bend
    :spilled_into(_) => 0
    else => bend
  }

  <g
    class="tie"
    class.spill={reach == 0}
    stroke="rgb({red} {green} {blue})"
    data-tip={tie.event.sentence()}
  >
    <path d="M {time} {own} C {time + reach} {own} {time} {other} {time + reach} {other}"/>
    if reach == 0 { <path class="splash" d="M {time} {other} h 0.01"/> }
  </g>
}
