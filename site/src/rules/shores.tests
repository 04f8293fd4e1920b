import ./grid { cell_at }
import ./land { Height }

const pit = cell_at(10, 10)

// Whether a pit is wet with this much in it, when the ground to its east is `lip` above its floor.
fn is_wet(centimeters: Int, lip: Int, was_wet: Bool) -> Bool {
  var heights: List<Height> = List.filled(cell_count, 10 * meter), water = Water()
  heights[pit] = 5 * meter
  heights[pit + 1] = 5 * meter + lip
  water.rain_on(pit, centimeters * meter / 100)
  wet_cells(Land(heights, 0), water, List.filled(cell_count, was_wet))[pit]
}

expect is_wet(12, meter, false) and not is_wet(11, meter, false)
expect is_wet(6, meter, true) and not is_wet(5, meter, true)

test "water that's running downhill isn't a lake, however deep it is" {
  expect not is_wet(100, -meter, true)
}
