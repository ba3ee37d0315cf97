// Whole numbers as they're stored in a file, and as they're typed.

pub type Width = Int where 1 <= it <= 8
pub type ByteOrder = little | big

// A signed number is stored in two's complement.
pub data Format { width: Width, is_signed: Bool = false, order: ByteOrder = :little }

// The number that some bytes stand for. This and `can_hold` use none of the code below.
pub spec fn Format.value_of(self, bytes: [u8]) -> Int {
  unsigned = if @order is :big { big_endian(bytes) } else { little_endian(bytes) }
  all = pow256(@width)
  if @is_signed and 2 * unsigned >= all { unsigned - all } else { unsigned }
}

pub spec fn Format.can_hold(self, value: Int) -> Bool {
  all = pow256(@width)
  if @is_signed { -all <= 2 * value < all } else { 0 <= value < all }
}

// How many different numbers fit in so many bytes.
pub table capacity(width: Width) -> i128 {
  1    => 0x100
  2    => 0x1_0000
  3    => 0x100_0000
  4    => 0x1_0000_0000
  5    => 0x100_0000_0000
  6    => 0x1_0000_0000_0000
  7    => 0x100_0000_0000_0000
  else => 0x1_0000_0000_0000_0000
}

// The name that a layout uses, such as u8 or i32.
pub fn Format.name(self) -> Text { "{if @is_signed { "i" } else { "u" }}{8 * @width}" }

pub fn Format.from_name(name: Str, order: ByteOrder) -> Format? {
  for width in 1..=8 {
    for is_signed in [false, true] {
      format = Format { width, is_signed, order }
      if format.name() == name { return format }
    }
  }

  none
}

pub fn Format.lowest(self) -> i128 {
  if @is_signed { -capacity(@width) / 2 } else { 0 }
}

pub fn Format.highest(self) -> i128 { @lowest() + capacity(@width) - 1 }

pub fn Format.decode(self, bytes: [u8]) -> i128 {
  require bytes.size == @width

  // Whatever the bytes can hold is in the range, so `encode` refuses nothing that would fit.
  claim @lowest() <= result <= @highest()
  claim result == @value_of(bytes)

  unsigned = match @order {
    :little => from_big_endian(bytes.reversed())
    :big => from_big_endian(bytes)
  }

  if unsigned > @highest() { unsigned - capacity(@width) } else { unsigned }
}

// Returns none if the value doesn't fit.
pub fn Format.encode(self, value: i128) -> List<u8>? {
  claim (result is not none) == (@lowest() <= value <= @highest())
  claim (result is not none) == @can_hold(value)

  // No number is stored as some other number.
  claim if result is some(bytes) { bytes.size == @width and @decode(bytes) == value }
  claim if result is some(bytes) { @value_of(bytes) == value }

  if not @lowest() <= value <= @highest() { return none }

  unsigned = u64(if value < 0 { value + capacity(@width) } else { value })
  var bytes = copy unsigned.be_bytes()[8 - @width..]
  if @order is :little { bytes.reverse() }
  bytes
}

fn from_big_endian(bytes: [u8]) -> i128 {
  require bytes.size <= 8

  claim result == big_endian(bytes)

  var value: i128 = 0
  for byte in bytes { value = value * 256 + byte }
  value
}

pub type ParseError = malformed | too_large

// The number that a text spells, however large: perhaps a sign, and then digits, or 0x and hex
// digits.
pub spec fn spelled(text: [u8]) -> Int? {
  is_negative = text.starts_with("-")
  unsigned = if is_negative or text.starts_with("+") { text[1..] } else { text }
  is_hex = unsigned.starts_with("0x") or unsigned.starts_with("0X")
  if is_hex {
    spelled_digits(unsigned[2..], 16, is_negative)
  } else {
    spelled_digits(unsigned, 10, is_negative)
  }
}

spec fn spelled_digits(digits: [u8], radix: Int, is_negative: Bool) -> Int? {
  if digits.size == 0 or any byte in digits { digit_of(byte) >= radix } { return none }
  if is_negative { -value_of_digits(digits, radix) } else { value_of_digits(digits, radix) }
}

// Reads a number such as 300, -5 or 0x1f.
pub fn parse(text: Str) -> i128 {
  claim if succeeds { spelled(text) is some(value) and result == value }

  // It only refuses a number that no field could hold.
  claim if spelled(text) is some(value) {
    if -pow256(8) < value < pow256(8) { succeeds } else { fails :too_large }
  }

  is_negative = text.starts_with("-")
  magnitude = text.trim_prefix(if is_negative { "-" } else { "+" }).lower_ascii()
  radix = if magnitude.starts_with("0x") { 16 } else { 10 }
  digits = magnitude.trim_prefix("0x")
  spec typed = text.bytes[text.size - digits.size..]
  prove every at in 0..digits.size { digit_of(digits.bytes[at]) == digit_of(typed[at]) }
  proof same_digits(digits.bytes, typed, radix)
  prove spelled(text) == spelled_digits(digits.bytes, radix, is_negative)
  if digits.is_empty() { fail ParseError.malformed }

  var value: i128 = 0
  for done, byte in digits.bytes {
    invariant value == value_of_digits(digits.bytes[..done], radix) and value < pow256(8)
    invariant every at in 0..done { digit_of(digits.bytes[at]) < radix }

    digit = byte.to_digit(radix) else fail ParseError.malformed
    value = value * radix + digit
    proof valued_on(digits.bytes, radix, done + 1)
    if value > u64.max_value() { fail ParseError.too_large }
  }

  if is_negative { -value } else { value }
}

proof fn same_digits(a: [u8], b: [u8], radix: Int) {
  require a.size == b.size
  require every at in 0..a.size { digit_of(a[at]) == digit_of(b[at]) }

  claim value_of_digits(a, radix) == value_of_digits(b, radix)
}
