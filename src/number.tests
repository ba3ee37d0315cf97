fn named(name: Str, order: ByteOrder = :little) -> Format {
  Format.from_name(name, order) else panic("there's no such format")
}

expect Format.from_name("u12", :little) is none
expect named("u16").encode(0x1234) == [0x34, 0x12]
expect named("u24", :big).encode(0x123456) == [0x12, 0x34, 0x56]
expect named("i16", :big).encode(-2) == [0xff, 0xfe]
expect named("i24").decode([0, 0, 0x80]) == -8_388_608
expect named("u64").decode([0xff; 8]) == 18_446_744_073_709_551_615

test "each format takes the ends of its range, and nothing beyond them" {
  format = Format { width: each(1..9), is_signed: each(false, true), order: each(ByteOrder.all) }
  half = i128(u64(1) << (8 * format.width - 1))
  (low, high) = if format.is_signed { (-half, half - 1) } else { (i128(0), 2 * half - 1) }
  expect format.encode(low - 1) is none and format.encode(high + 1) is none
  for value in [low, high] {
    expect format.encode(value) is some(bytes) and format.decode(bytes) == value
  }
}

expect parse("+007") == 7
expect parse("-0X1F") == -31
expect parse("18446744073709551616") fails :too_large
expect parse("9".repeat(100)) fails :too_large

test "what isn't a whole number is refused" {
  expect parse(each("", "-", "0x", "1.5", "1f", "--1", "-+1", "1 2", "0x0x1")) fails :malformed
}

test "a number reads back from decimal and from hex" (value: u64) {
  expect parse("{value}") == value and parse("-0x{value.hex(1)}") == -i128(value)
}
