// The landscapes that a person can start from.
import shading { direction, mix, random, vec2 }
import ./landscape { Landscape, Oval, basin, hill }

// An island in a lake on an island, with a crater whose lake is too low to surround its knoll.
pub fn crater() -> Landscape {
  ovals = [
    hill(58, 41, 47, 31, 8.6),
    hill(97, 22, 16, 14, 7.8),
    hill(20, 61, 14, 12, 7.8),
    hill(108, 67, 6, 5, 6.2),
    hill(98, 73, 3.5, 2.6, 5.4),
    hill(12, 13, 7, 5.5, 6.8),
    basin(57, 41, 34, 22, 4.2, 6.6),
    basin(101, 20, 7.5, 6, 4.8, 6),
    basin(17, 63, 5, 4.5, 5.2, 6.2),
    hill(60, 40, 21, 15, 11.6),
    hill(31, 37, 3.4, 4.4, 7.8),
    hill(37, 52, 3, 2.6, 7),
    basin(60, 40, 13, 9.5, 8.3, 8.2),
    basin(53, 40, 6, 6.5, 7, 8.2),
    hill(61, 39, 4.4, 3.6, 11.8),
  ]
  Landscape { seed: 3, ovals }
}

pub fn empty_lake() -> Landscape {
  ovals = [
    hill(60, 40, 42, 29, 8.8),
    hill(28, 26, 17, 14, 9.5),
    hill(92, 56, 17, 13, 7.5),
    hill(104, 15, 7, 5, 6.5),
    hill(15, 66, 6, 5, 6),
    basin(60, 41, 24, 16, 2.8, 6),
    basin(78, 47, 11, 9, 3, 6),
  ]
  Landscape { seed: 5, ovals, barrow: 0 }
}

// A horseshoe, whose bay opens to the east.
pub fn lagoon() -> Landscape {
  ovals = [
    hill(57, 40, 45, 31, 8.2),
    hill(26, 34, 13, 16, 10),
    basin(60, 40, 27, 18, 2.2, 4),
    basin(96, 42, 20, 4.5, 2.2, 4),
    hill(56, 35, 5.5, 4.6, 7.6),
    hill(71, 43, 5, 4.6, 7.2),
    hill(110, 16, 5, 4, 6),
  ]
  Landscape { seed: 8, ovals, barrow: 60 }
}

pub fn long_lake() -> Landscape {
  ovals = [
    hill(36, 47, 28, 23, 9),
    hill(84, 33, 28, 23, 9),
    hill(60, 40, 28, 21, 9.4),
    hill(100, 68, 8, 5, 6.5),
    basin(34, 48, 16, 9, 3.4, 6),
    basin(60, 40, 20, 7, 3.4, 6),
    basin(86, 33, 16, 9, 3.4, 6),
  ]
  Landscape { seed: 11, ovals, barrow: 0 }
}

// A high rim round a lake that has three low islands.
pub fn bowl() -> Landscape {
  ovals = [
    hill(60, 40, 50, 33, 11.5),
    basin(60, 40, 29, 19.5, 4.6, 7.2),
    hill(46, 36, 5, 4.6, 7.6),
    hill(62, 47, 5, 4.6, 7.6),
    hill(73, 34, 5, 4.6, 7.6),
  ]
  Landscape { seed: 14, ovals, barrow: 0 }
}

pub fn twin_hills() -> Landscape {
  ovals = [
    hill(36, 40, 28, 28, 6),
    hill(84, 40, 28, 28, 6),
    hill(60, 38, 20, 12, 5.8),
    hill(36, 40, 19, 19, 7.4),
    hill(84, 40, 19, 19, 7.4),
    hill(36, 40, 9, 9, 9),
    hill(84, 40, 9, 9, 9),
    hill(60, 70, 5, 3.5, 6),
  ]
  Landscape { seed: 17, ovals }
}

// A broad island in a narrow lake.
pub fn moated_hill() -> Landscape {
  ovals = [
    hill(60, 40, 55, 37, 7.6), basin(60, 40, 42, 28, 2.6, 5), hill(60, 40, 33, 22, 7.6),
    hill(60, 40, 26, 17, 9), hill(60, 40, 13, 8, 10.4),
  ]
  Landscape { seed: 20, ovals }
}

// A different scatter of islands for each seed, each with a lake that has an island in it.
pub fn archipelago(seed: u16) -> Landscape {
  var ovals = List<Oval>()
  for k in 0..5 {
    luck = Int(seed) * 100 + k * 10
    turn = F32(k) * 1.26 + F32(seed % 7)
    center = vec2(60, 40) + direction(turn) * vec2(36, 20) * mix(0.75, 1.1, random(luck))
    radii = vec2(mix(13, 25, random(luck + 1)), mix(11, 18, random(luck + 2)))
    ovals.push(Oval { center, radii, height: mix(7.5, 10, random(luck + 3)) })
  }

  for island in copy ovals {
    ovals.push(Oval { ..island, radii: island.radii * 0.55, height: 3.6, level: 5.6 })
    ovals.push(Oval { ..island, radii: island.radii * 0.22 })
  }

  Landscape { seed: F32(seed % 100), ovals, barrow: 1000 }
}
