fn size(byte: u8) -> F32 { 0.02 + F32(byte) / 50 }

test "a shore is never drawn through a corner" (a: u8, b: u8, c: u8, d: u8, along: u8) {
  t = F32(along) / 255
  expect blend_shore(-size(a), size(b), size(c), -size(d), vec2(t, t)) < 0
  expect blend_shore(size(a), -size(b), -size(c), size(d), vec2(t, 1 - t)) < 0
}

test "water that shares a side is drawn joined" (a: u8, b: u8, c: u8, d: u8, along: u8) {
  expect blend_shore(size(a), size(b), -size(c), -size(d), vec2(F32(along) / 255, 0)) > 0
}
