// Multiplies the polynomials in full, and then takes the remainder.
fn plain_multiply(a: u8, b: u8) -> u8 {
  var product = 0
  for bit in 0..8 { product ^= (Int(a) << bit) * Int((b >> bit) & 1) }
  for bit in reverse 8..15 { product ^= (0x11D << (bit - 8)) * ((product >> bit) & 1) }
  u8(product)
}

expect multiply(2, 0x80) == 0x1D and multiply(3, 7) == 9

test "every product and every inverse is right" {
  all_bytes = List.filled_by(256, byte => u8(byte))
  for a in all_bytes {
    expected = all_bytes.map(b => plain_multiply(a, b))
    expect all_bytes.map(b => multiply(a, b)) == expected
    if a != 0 { expect plain_multiply(a, inverse(a)) == 1 }

    var sum = List.filled(256, u8(0))
    add_scaled(edit sum, a, all_bytes)
    expect sum == expected
  }
}

test "add_scaled adds to what's there, at any length" (pairs: List<(u8, u8)>, factor: u8) {
  var sum = pairs.map(pair => pair.0)
  add_scaled(edit sum, factor, pairs.map(pair => pair.1))
  expect sum == pairs.map(((before, byte)) => before ^ plain_multiply(factor, byte))
}
