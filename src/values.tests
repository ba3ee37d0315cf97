const signed_byte: Kind = :number(Format { width: 1, is_signed: true })

expect show(:whole(signed_byte), [0xfd]) == "-3"
expect parse(signed_byte, " -128 ") == [0x80]
expect parse(signed_byte, "128") fails :out_of_range(_)
expect parse(signed_byte, "0xff") fails :out_of_range(_)
expect parse(signed_byte, "9".repeat(50)) fails :out_of_range(_)
expect parse(signed_byte, "") fails :not_a_number

expect show(:whole(:text(7)), "a\\\x00\x1bb\x00\x00") == `a\\\x00\x1bb`
expect parse(:text(4), " a") == " a\x00\x00"
expect parse(:text(2), "aé") fails :too_long(2)

test "a broken escape is refused" {
  expect parse(:text(9), each(`\`, `\n`, `\x1`, `\x1g`)) fails :bad_escape
}

expect show(:whole(:bytes(2)), [0, 0xab]) == "00 ab"
expect parse(:bytes(2), "00AB") == [0, 0xab]
expect parse(:bytes(2), "00") fails :not_hex(2)

test "typing what's shown changes no byte" (format: Format, eight: [u8; 8]) {
  bytes = eight[..format.width]
  for kind in [Kind.number(format), Kind.text(format.width), Kind.bytes(format.width)] {
    expect parse(kind, show(:whole(kind), bytes)) == bytes
  }
}

// A byte as some other program might print it, and what follows it.
data Printed { byte: u8, has_leading_zero: Bool, ends_line: Bool }

test "hex with a word for each byte gives those bytes, or is refused" (words: List<Printed>) {
  typed = words
    .map(word => {
      word.byte.hex(if word.has_leading_zero { 2 } else { 1 })
        + if word.ends_line { "\r\n" } else { " " }
    })
    .join("")

  match parse_hex(typed) {
    some(bytes) => expect bytes == words.map(word => word.byte)
    none => expect words.any(word => word.byte < 16 and not word.has_leading_zero)
  }
}
