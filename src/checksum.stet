// Additive checksums.
import ./number { Format }
import ./span { Span }

// What's stored: the sum of the bytes, its two's complement or its ones' complement.
pub table Method | keyword: Str {
  plain          | "sum"
  negated        | "-sum"
  inverted       | "~sum"
}

// A checksum that has been found in a file. It's stored in `own`, and adds up the bytes in `range`
// apart from its own.
pub data Checksum { own: Span, range: Span, format: Format, method: Method }
  where own.end - own.start == format.width and not format.is_signed

pub spec fn Checksum.covers(self, offset: Int) -> Bool {
  @range.start <= offset < @range.end and not @own.start <= offset < @own.end
}

pub spec fn Checksum.covers_a_change(self, bytes: [u8], opened: [u8]) -> Bool {
  any offset in @range.start..@range.end {
    @covers(offset) and bytes.get(offset) != opened.get(offset)
  }
}

// What the checksum should be, worked out one offset at a time.
pub spec fn Checksum.right_value(self, bytes: [u8]) -> Int {
  total = @total_before(bytes, @range.end)
  all = pow256(@format.width)
  match @method {
    :plain => total % all
    :negated => (all - total % all) % all
    :inverted => all - 1 - total % all
  }
}

spec fn Checksum.total_before(self, bytes: [u8], end: Int) -> Int {
  decreases end
  claim result >= 0

  if end <= 0 { return 0 }
  @total_before(bytes, end - 1) + if @covers(end - 1) { bytes.get(end - 1) else 0 } else { 0 }
}

pub spec fn Checksum.holds(self, bytes: [u8]) -> Bool {
  @own.end <= bytes.size and @format.value_of(bytes[@own.start..@own.end]) == @right_value(bytes)
}

pub proof fn follows_what_it_covers(checksum: Checksum, a: [u8], b: [u8], opened: [u8]) {
  spec own = checksum.own

  require not checksum.covers_a_change(a, b)

  claim checksum.covers_a_change(a, opened) == checksum.covers_a_change(b, opened)
  claim if checksum.holds(a) and checksum.holds(b) {
    every offset in own.start..own.end { a[offset] == b[offset] }
  }

  if checksum.holds(a) and checksum.holds(b) {
    big_endian_order(a[own.start..own.end], b[own.start..own.end])
    little_endian_same(a[own.start..own.end], b[own.start..own.end])
  }
}

pub fn Checksum.expected(self, bytes: [u8]) -> i128 {
  claim result == @right_value(bytes)

  (before, after) = @covered_parts(bytes)
  total = i128(before.sum(byte => Int(byte)) + after.sum(byte => Int(byte)))
  prove total == @total_before(bytes, @range.end)
  stored = match @method {
    :plain => total
    :negated => -total
    :inverted => -total - 1
  }

  stored.floor_mod(number.capacity(@format.width))
}

pub fn Checksum.is_right(self, bytes: [u8]) -> Bool {
  claim result == @holds(bytes)

  @format.decode(bytes[@own.start..@own.end]) == @expected(bytes)
}

// Makes the checksum right if a byte that it covers differs from the file as it was opened. One
// that was already wrong is otherwise left alone.
pub fn Checksum.refresh(self, edit bytes: [u8], opened: [u8]) {
  require bytes.size == opened.size and @own.end <= bytes.size

  claim every offset in 0..bytes.size { @own.has(offset) or bytes[offset] == (old bytes)[offset] }
  claim if @covers_a_change(old bytes, opened) { @holds(bytes) } else { bytes == old bytes }

  if not @covers_a_difference(bytes, opened) { return }

  stored = @format.encode(@expected(bytes)) else panic("the sum was reduced to fit")
  for index, byte in stored { bytes[@own.start + index] = byte }
}

pub fn Checksum.covers_a_difference(self, bytes: [u8], other: [u8]) -> Bool {
  claim result == @covers_a_change(bytes, other)

  @covered_parts(bytes) != @covered_parts(other)
}

// Returns the covered bytes that come before the checksum itself, and those that come after it.
fn Checksum.covered_parts(self, bytes: [u8]) -> ([u8], [u8]) {
  (
    bytes[@range.start..@own.start.clamp(@range.start, @range.end)],
    bytes[@own.end.clamp(@range.start, @range.end)..@range.end],
  )
}
