// A small number that's kept in some of the bits of a larger one, which is called the whole.
import ./number { Format }

// Bit 0 is the lowest bit of the whole's value.
pub type Bit = Int where 0 <= it < 64

// Both ends are included. If it's signed, it's in two's complement.
pub data Bits { low: Bit, high: Bit, is_signed: Bool = false } where low <= high

// The number that these bits stand for. This and the next two use none of the code below.
pub spec fn Bits.value_of(self, whole: Int) -> Int {
  all = pow2(@high - @low + 1)
  unsigned = whole / pow2(@low) % all
  if @is_signed and 2 * unsigned >= all { unsigned - all } else { unsigned }
}

pub spec fn Bits.can_hold(self, value: Int) -> Bool {
  all = pow2(@high - @low + 1)
  if @is_signed { -all <= 2 * value < all } else { 0 <= value < all }
}

// Whether two wholes are the same in all the bits below these, and in all those above them.
pub spec fn Bits.are_only_difference(self, a: Int, b: Int) -> Bool {
  a % pow2(@low) == b % pow2(@low) and a / pow2(@high + 1) == b / pow2(@high + 1)
}

// As a layout writes them, such as "bit 15" or "bits 3..6".
pub fn Bits.name(self) -> Text {
  if @low == @high { "bit {@low}" } else { "bits {@low}..{@high}" }
}

pub fn Bits.overlaps(self, other: Bits) -> Bool { @low <= other.high and other.low <= @high }

// How many different numbers fit.
fn Bits.capacity(self) -> i128 { power_of_two(@high - @low + 1) }

pub fn Bits.lowest(self) -> i128 {
  if @is_signed { -@capacity() / 2 } else { 0 }
}

pub fn Bits.highest(self) -> i128 { @lowest() + @capacity() - 1 }

pub fn Bits.decode(self, whole: u64) -> i128 {
  claim result == @value_of(whole)

  unsigned = @unsigned(whole)
  if unsigned > @highest() { unsigned - @capacity() } else { unsigned }
}

// Returns the whole with the value in these bits, or none if it doesn't fit.
pub fn Bits.encode(self, value: i128, whole: u64) -> u64? {
  claim (result is not none) == @can_hold(value)
  claim if result is some(next) {
    @value_of(next) == value and @are_only_difference(whole, next)
  }

  if not @lowest() <= value <= @highest() { return none }

  unsigned = if value < 0 { value + @capacity() } else { value }
  proof pow2_of_sum(@low, @high - @low + 1)
  proof one_digit_changes(whole, pow2(@low), pow2(@high - @low + 1), unsigned)
  u64(whole + (unsigned - @unsigned(whole)) * power_of_two(@low))
}

// Decodes the part from the bytes of its whole number.
pub fn Bits.decode_in(self, format: Format, bytes: [u8]) -> i128 {
  claim result == @value_of(format.value_of(bytes))

  @decode(u64(format.decode(bytes)))
}

// Returns the bytes of the whole number with the value in these bits, or none if it doesn't fit.
pub fn Bits.encode_in(self, value: i128, format: Format, bytes: [u8]) -> List<u8>? {
  claim (result is not none) == @can_hold(value)
  claim if result is some(next) {
    next.size == format.width
      and @value_of(format.value_of(next)) == value
      and @are_only_difference(format.value_of(bytes), format.value_of(next))
  }

  whole = try @encode(value, u64(format.decode(bytes)))
  format.encode(whole) else panic("a part lies inside its number")
}

fn Bits.unsigned(self, whole: u64) -> i128 { i128(whole) / power_of_two(@low) % @capacity() }

fn power_of_two(exponent: Int) -> i128 {
  require 0 <= exponent <= 64

  claim result == pow2(exponent)

  i128(1) << exponent
}

// Think of the whole as three digits, of which the middle one counts `unit`s and is below `base`.
proof fn one_digit_changes(whole: Int, unit: Int, base: Int, digit: Int) {
  require whole >= 0, unit > 0, 0 <= digit < base

  spec next = whole + (digit - whole / unit % base) * unit
  claim next % unit == whole % unit
  claim next / unit % base == digit
  claim next / (unit * base) == whole / (unit * base)

  top = whole / unit / base
  prove next == (top * base + digit) * unit + whole % unit
}
