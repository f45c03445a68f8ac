// The CRC-32 of a run of zeros, without going through them. A checksum is a polynomial, with x^0 in
// its top bit, and each zero byte multiplies it by x^8.

const modulus: u32 = 0xedb8_8320
const x_to_the_8: u32 = 1 << 23

fn multiply(left: u32, right: u32) -> u32 {
  var product: u32 = 0, shifted = right
  for bit in reverse 0..32 {
    if (left >> bit) & 1 == 1 { product ^= shifted }
    shifted = if shifted & 1 == 1 { (shifted >> 1) ^ modulus } else { shifted >> 1 }
  }

  product
}

// Returns what `crc.crc32` would, given `earlier` and `count` zeros.
pub fn crc32(earlier: u32, count: Size) -> u32 {
  var register = ~earlier, power = x_to_the_8, remaining = count
  while remaining > 0 {
    if remaining % 2 == 1 { register = multiply(register, power) }
    power = multiply(power, power)
    remaining /= 2
  }

  ~register
}
