// Whole numbers as they're stored in a file, and as they're typed.

pub type Width = Int where 1 <= it <= 8
pub type ByteOrder = little | big

// A signed number is stored in two's complement.
pub data Format { width: Width, is_signed: Bool = false, order: ByteOrder = :little }

// How many different numbers fit in so many bytes.
pub table capacity(width: Width) -> i128 {
  1    => 0x100
  2    => 0x1_0000
  3    => 0x100_0000
  4    => 0x1_0000_0000
  5    => 0x100_0000_0000
  6    => 0x1_0000_0000_0000
  7    => 0x100_0000_0000_0000
  else => 0x1_0000_0000_0000_0000
}

// The name that a layout uses, such as u8 or i32.
pub fn Format.name(self) -> Text { "{if @is_signed { "i" } else { "u" }}{8 * @width}" }

pub fn Format.from_name(name: Str, order: ByteOrder) -> Format? {
  for width in 1..=8 {
    for is_signed in [false, true] {
      format = Format { width, is_signed, order }
      if format.name() == name { return format }
    }
  }

  none
}

pub fn Format.lowest(self) -> i128 {
  if @is_signed { -capacity(@width) / 2 } else { 0 }
}

pub fn Format.highest(self) -> i128 { @lowest() + capacity(@width) - 1 }

pub fn Format.decode(self, bytes: [u8]) -> i128 {
  require bytes.size == @width

  // Whatever the bytes can hold is in the range, so `encode` refuses nothing that would fit.
  claim @lowest() <= result <= @highest()

  unsigned = match @order {
    :little => from_big_endian(bytes.reversed())
    :big => from_big_endian(bytes)
  }

  if unsigned > @highest() { unsigned - capacity(@width) } else { unsigned }
}

// Returns none if the value doesn't fit.
pub fn Format.encode(self, value: i128) -> List<u8>? {
  claim (result is not none) == (@lowest() <= value <= @highest())

  // No number is stored as some other number.
  claim if result is some(bytes) { bytes.size == @width and @decode(bytes) == value }

  if not @lowest() <= value <= @highest() { return none }

  unsigned = u64(if value < 0 { value + capacity(@width) } else { value })
  var bytes = copy unsigned.be_bytes()[8 - @width..]
  if @order is :little { bytes.reverse() }
  bytes
}

fn from_big_endian(bytes: [u8]) -> i128 {
  require bytes.size <= 8

  var value: i128 = 0
  for byte in bytes { value = value * 256 + byte }
  value
}

pub type ParseError = malformed | too_large

// Reads a number such as 300, -5 or 0x1f.
pub fn parse(text: Str) -> i128 {
  is_negative = text.starts_with("-")
  magnitude = text.trim_prefix(if is_negative { "-" } else { "+" }).lower_ascii()
  radix = if magnitude.starts_with("0x") { 16 } else { 10 }
  digits = magnitude.trim_prefix("0x")
  if digits.is_empty() { fail ParseError.malformed }

  var value: i128 = 0
  for byte in digits.bytes {
    digit = byte.to_digit(radix) else fail ParseError.malformed
    value = value * radix + digit
    if value > u64.max_value() { fail ParseError.too_large }
  }

  if is_negative { -value } else { value }
}
