// Small maps for tests, drawn as text.
import ./grid { cell_at, cell_count }
import ./survey { Survey }

// A survey of a picture in which `#` is land. Its top left corner is at column 1 of row 1.
pub fn sketch(picture: Str) -> Survey {
  var wet = List.filled(cell_count, true)
  for row, line in picture.lines() {
    for column, mark in line.bytes { wet[cell_at(column + 1, row + 1)] = mark != '#' }
  }

  Survey(wet)
}
