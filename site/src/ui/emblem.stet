// A little picture of an arrangement, as ovals within ovals.
import ./swatch

const width = 120.0
const height = 80.0

data Oval { x: F64, across: F64, down: F64, depth: Size }

// Each oval's children stand side by side in it.
fn ovals(counts: [Size]) -> List<Oval> {
  margin = min((height / 2.0 - 5.0) / F64(counts.size + 1), 7.0)
  sea = Oval {
    x: width / 2.0,
    across: (width + margin) / 2.0,
    down: (height + margin) / 2.0,
    depth: 0,
  }

  var all = List<Oval>(), parents: List<Oval> = [sea]
  for count in counts {
    parents = parents.flat_map(parent => List.filled_by(count, k => {
      share = (parent.across - margin * 1.3) / F64(count)
      across = if count > 1 { share - 2.0 } else { share }
      x = parent.x + share * F64(2 * k + 1 - count)
      Oval { x, across, down: min(parent.down - margin, across * 0.9), depth: parent.depth + 1 }
    }))

    all.extend(parents)
  }

  all
}

// The depths past `depths_met` are only outlined.
pub view Emblem(counts: [Size], depths_met: Int) {
  <svg
    class="emblem"
    viewBox="0 0 {width} {height}"
    role="img"
    aria-label="{depths_met} of {counts.size} depths are there"
  >
    for k, oval in ovals(counts) key k {
      (red, green, blue) = swatch.channels(oval.depth)
      <ellipse
        class.missing={oval.depth > depths_met}
        cx={oval.x}
        cy={height / 2.0}
        rx={oval.across}
        ry={oval.down}
        fill="rgb({red} {green} {blue})"
      />
    }
  </svg>
}
