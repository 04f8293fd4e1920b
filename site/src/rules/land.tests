fn plain(height: Height) -> Land { Land(List.filled(cell_count, height), 0) }

test "only what has been dug can be heaped" {
  var land = plain(meter)
  land.dig(500, 300)
  land.heap(700, 1000)
  expect (land.heights[500], land.heights[700], land.barrow) == (meter - 300, meter + 300, 0)
}

test "digging stops at the bedrock" {
  var land = plain(40)
  expect land.dig(500, 300) == 40
  expect (land.heights[500], land.barrow) == (0, 40)
}

test "earth that there's no room for stays where it was" {
  var land = plain(max_height - 10)
  land.shift(500, 501, 300)
  expect (land.heights[500], land.heights[501], land.barrow) == (max_height - 20, max_height, 0)
}
