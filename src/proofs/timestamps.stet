// Lemmas about the digits of a timestamp.
part of timestamps

// Cutting digits off a number divides it by a power of ten.
proof fn cut_divides(digits: [u8], size: Int) {
  require 0 < size <= digits.size and digits.parse_digits(10) is not none

  claim digits[..size].parse_digits(10) is not none
  claim value_of_digits(digits[..size], 10)
    == value_of_digits(digits, 10) / 10.power(digits.size - size)
}

proof fn start_is_in_range(field: Field, all: [u8], start: [u8]) {
  require all.size == field.width and start.size > 0 and start.is_prefix_of(all)
  require all.parse_digits(10) is some(number) and field.low <= number <= field.high

  spec scale = 10.power(field.width - start.size)
  claim start.parse_digits(10) is some(cut) and field.low / scale <= cut <= field.high / scale

  cut_divides(all, start.size)
}
