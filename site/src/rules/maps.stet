// The landscapes that a person can start from.
import ./landscape { Landscape, basin, hill }

// An island in a lake on an island, with a crater whose lake is too low to surround its knoll.
pub fn crater() -> Landscape {
  ovals = [
    hill(58, 41, 47, 31, 8.6),
    hill(97, 22, 16, 14, 7.8),
    hill(20, 61, 14, 12, 7.8),
    hill(108, 67, 6, 5, 6.2),
    hill(98, 73, 3.5, 2.6, 5.4),
    hill(12, 13, 7, 5.5, 6.8),
    basin(57, 41, 34, 22, 4.2, 6.6),
    basin(101, 20, 7.5, 6, 4.8, 6),
    basin(17, 63, 5, 4.5, 5.2, 6.2),
    hill(60, 40, 21, 15, 10.8),
    hill(31, 37, 3.4, 4.4, 7.8),
    hill(37, 52, 3, 2.6, 7),
    basin(60, 40, 13, 9.5, 8.4, 8.5),
    basin(53, 40, 6, 6.5, 7, 8.5),
    hill(61, 40, 4.6, 4, 11.4),
  ]
  Landscape { seed: 3, ovals }
}
