// The family through time, drawn like the lines on a railway map. The SVG's units are steps across
// and rows down, so it scrolls just by moving its viewBox. Each lane that's in use gets a row.
import ../game
import ../rules/lineage { Strand, Tie, span }
import ../rules/seasons { season_steps }
import ./swatch

// How many steps a split or a merger takes to curve from one lane to the other.
const bend = 30

// A region that's this large is always shown and named.
const large_area = 300

// With more rows than this, there's no room to name the others.
const roomy_rows = 17

fn is_notable(strand: Strand, selected: Size?) -> Bool {
  strand.area >= large_area or strand.member.id == selected
}

live now = game.report.time
live strands = game.report.lineage.eventful(strand => is_notable(strand, game.selected))
live lanes = lanes_of(@strands)
live row_count = max(@lanes.size + 1, 8)

// The picture takes in more time as there's more to show.
live start = @now - @now.clamp(span / 4, span)

fn lanes_of(shown: [Strand]) -> List<Int> {
  Map.of(shown, strand => (strand.lane, true)).keys().sorted()
}

fn row_of(lane: Int) -> Int { @lanes.partition_point(other => other < lane) + 1 }

pub view Timeline() {
  <section class="timeline">
    <Legend/>
    <div class="strands">
      <svg
        viewBox="{@start} 0 {@now - @start} {@row_count}"
        preserveAspectRatio="none"
        role="img"
        aria-label="Splits, mergers and spills through time"
      >
        for season in @start.floor_div(season_steps)..=@now / season_steps {
          <rect
            class={if season % 2 == 0 { "wet" } else { "dry" }}
            x={season * season_steps}
            width={season_steps}
            height={@row_count}
          />
        }
        for k, strand in @strands key k { <StrandLine strand={strand}/> }
        for tie in game.report.lineage.ties key tie.event.number { <TiePath tie={tie}/> }
      </svg>
      for strand in @strands.filter(
        strand => game.report.lineage.living.get(strand.member.id) == strand
      )
          key strand.member.id {
        if @row_count > roomy_rows and not is_notable(strand, game.selected) { continue }
        <span style.top="{F64(row_of(strand.lane)) * 100.0 / F64(@row_count)}%">
          {strand.member.name()}
        </span>
      }
    </div>
  </section>
}

view Legend() {
  <div class="legend">
    <h2>"Lineage"</h2>
    <p>
      <svg viewBox="0 0 24 12" aria-hidden="true">
        <path d="M 1 2 H 23 M 4 2 C 12 2 8 10 16 10 H 23"/>
      </svg>
      "split"
    </p>
    <p>
      <svg viewBox="0 0 24 12" aria-hidden="true">
        <path d="M 1 2 H 23 M 1 10 H 8 C 16 10 12 2 20 2"/>
      </svg>
      "merger"
    </p>
    <p>
      <svg viewBox="0 0 24 12" aria-hidden="true">
        <path d="M 1 2 H 23 M 1 10 H 23 M 12 4.5 V 5.5"/><circle cx="12" cy="10" r="2"/>
      </svg>
      "spill"
    </p>
  </div>
}

view StrandLine(strand: Strand) {
  (red, green, blue) = swatch.channels(strand.member.depth)

  from = if strand.from == 0 { @start } else { strand.from }

  <path
    class="strand"
    class.selected={strand.member.id == game.selected}
    d="M {from} {row_of(strand.lane)} H {strand.until}"
    stroke="rgb({red} {green} {blue})"
    stroke-width={min(1.5 + F64(strand.area).sqrt() / 9.0, 5.0)}
    data-tip={strand.member.name()}
  />
}

view TiePath(tie: Tie) {
  (red, green, blue) = swatch.channels(tie.event.who.depth)
  (time, own, other) = (tie.event.time, row_of(tie.own_lane), row_of(tie.other_lane))

  // A split curves in from the past, a merger curves off into the future, and a spill is straight.
  reach = match tie.event.change {
    :split_from(_) => -bend
    :spilled_into(_) => 0
    else => bend
  }

  <g
    class="tie"
    class.spill={reach == 0}
    stroke="rgb({red} {green} {blue})"
    data-tip={tie.event.sentence()}
  >
    <path d="M {time} {own} C {time + reach} {own} {time} {other} {time + reach} {other}"/>
    if reach == 0 { <path class="splash" d="M {time} {other} h 0.01"/> }
  </g>
}
