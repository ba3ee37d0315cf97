// A checksum at this offset, over the first four bytes of a file.
fn over_four(at: Size, method: Method = :plain, format: Format = Format { width: 1 }) -> Checksum {
  own = Span { start: at, end: at + format.width }
  Checksum { own, range: Span { start: 0, end: 4 }, format, method }
}

expect over_four(4).expected([200, 100, 1, 2, 99]) == 47
expect over_four(4, :negated).expected([200, 100, 1, 2, 99]) == 209
expect over_four(4, :negated).expected([0, 0, 0, 0, 99]) == 0
expect over_four(4, :inverted).expected([200, 100, 1, 2, 99]) == 208
expect over_four(4, :plain, Format { width: 2, order: :big }).is_right([200, 100, 1, 2, 1, 47])
expect over_four(4, :inverted, Format { width: 8 }).expected([0; 12]) == u64.max_value()

test "a checksum leaves its own bytes out" { expect over_four(1).expected([1, 99, 2, 3, 99]) == 6 }
