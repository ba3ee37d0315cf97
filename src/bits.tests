const trim = Bits { low: 3, high: 6, is_signed: true }

expect trim.decode(0xa56e) == -3
expect trim.encode(-8, 0xa56e) == 0xa546
expect trim.name() == "bits 3..6" and Bits { low: 15, high: 15 }.name() == "bit 15"

test "any bits take the ends of their range, and nothing beyond them" {
  for low in 0..64 {
    for high in low..64 {
      half = i128(u64(1) << (high - low))
      for (is_signed, least, most) in [(false, i128(0), 2 * half - 1), (true, -half, half - 1)] {
        bits = Bits { low, high, is_signed }
        expect bits.lowest() == least and bits.highest() == most
        for whole in [0, u64.max_value()] {
          expect bits.encode(least - 1, whole) is none and bits.encode(most + 1, whole) is none
          expect bits.encode(least, whole) is some(next) and bits.decode(next) == least
          expect bits.encode(most, whole) is some(next) and bits.decode(next) == most
        }
      }
    }
  }
}

test "a value goes into its own bits, and into no other" (bits: Bits, whole: u64, other: u64) {
  next = bits.encode(bits.decode(other), whole) else panic("a value that was read has to fit")
  for bit in 0..64 {
    source = if bits.low <= bit <= bits.high { other } else { whole }
    expect (next >> bit) & 1 == (source >> bit) & 1
  }
}
