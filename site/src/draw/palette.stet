// A color for each depth of nesting. Water is cool and land is warm, and both get more exotic the
// deeper they're nested. The map and the panels beside it share these.
import shading { Rgb, srgb }

const colors: [u32; 10] = [
  0x2f7fb5,  // The sea
  0x86bb5c,  // An island
  0x2fd0c8,  // A lake on an island
  0xf0c24b,  // An island in a lake
  0x8577f5,
  0xf5805e,
  0xf06cc4,
  0xfaf0d8,
  0x4fa0ff,
  0xc8e84a,
]

// Past the last color they repeat, leaving out those of the sea and its islands.
pub fn hex(depth: Size) -> u32 {
  colors[if depth < 2 { depth } else { 2 + (depth - 2) % 8 }]
}

// The first ten depths are all easy to tell apart, and so is any depth from the seven inside it.
pub proof fn depths_look_different(outer: Size, inner: Size) {
  require outer < inner and (outer < 2 or inner < outer + 8)
  claim distance(hex(outer), hex(inner)) >= 70
}

// The differences in red, green and blue, added up.
spec fn distance(a: Int, b: Int) -> Int {
  (a / 0x10000 - b / 0x10000).abs()
    + (a / 0x100 % 0x100 - b / 0x100 % 0x100).abs()
    + (a % 0x100 - b % 0x100).abs()
}

pub fn tint(depth: Size) -> Rgb { srgb(hex(depth)) }
