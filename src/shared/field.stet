// Arithmetic in GF(256), with the polynomial x^8 + x^4 + x^3 + x^2 + 1. Adding and subtracting are
// both `^`.

// Multiplies by shifting and adding. The faster ways below are built from this.
fn long_multiply(a: u8, b: u8) -> u8 {
  var product = u8(0), doubled = a
  for bit in 0..8 {
    if (b >> bit) & 1 == 1 { product ^= doubled }
    doubled = (doubled <<% 1) ^ (if doubled >= 0x80 { 0x1D } else { 0 })
  }

  product
}

// Every element but 0 is a power of 2. There are two periods, so a sum of logarithms is an index.
const powers: [u8; 512] = list_powers()
const logarithms: [u8; 256] = list_logarithms()

fn list_powers() -> [u8; 512] {
  var list = [u8(1); 512]
  for exponent in 1..512 { list[exponent] = long_multiply(list[exponent - 1], 2) }
  list
}

fn list_logarithms() -> [u8; 256] {
  var list = [u8(0); 256]
  for exponent in 0..255 { list[powers[exponent]] = u8(exponent) }
  list
}

pub fn multiply(a: u8, b: u8) -> u8 {
  if a == 0 or b == 0 { 0 } else { powers[Int(logarithms[a]) + logarithms[b]] }
}

pub fn inverse(a: u8) -> u8 {
  require a != 0

  powers[255 - Int(logarithms[a])]
}

// Adds `factor` times each byte to the byte of `sum` in the same position.
//
// A byte's product is the sum of its two halves' products, and a vector shuffle looks those up for
// many bytes at once.
pub simd fn add_scaled(edit sum: [u8], factor: u8, bytes: [u8]) {
  require sum.size == bytes.size

  var low = [u8(0); 16], high = [u8(0); 16]
  for half in 0..16 {
    low[half] = multiply(factor, u8(half))
    high[half] = multiply(factor, u8(half << 4))
  }

  for at, byte in bytes { sum[at] ^= low[byte & 15] ^ high[byte >> 4] }
}
