// A field's value as text, as it's shown and as it's typed.
import codec
import ./bits { Bits }
import ./layout { Choice, Kind, Shape }
import ./number { Format }

pub type BadValue =
  | not_a_number
  | not_a_choice
  | out_of_range(Format)
  | out_of_bits(Bits)
  | bad_escape
  | not_utf8
  | too_long(Size)
  | not_hex(Size)

pub fn BadValue.message(self) -> Text {
  match self {
    :not_a_number => "Type a whole number, such as 12, -3 or 0x1f."
    :not_a_choice => "Refused: that's neither one of the choices nor a whole number."
    :out_of_range(format) =>
      "Refused: {format.name()} holds {format.lowest()} to {format.highest()}."
    :out_of_bits(bits) => "Refused: this part holds {bits.lowest()} to {bits.highest()}."
    :bad_escape => `A backslash has to begin \\ or a byte such as \x1f.`
    :not_utf8 => `Refused: that isn't UTF-8, or is U+FFFD. Type each such byte as in \xe9.`
    :too_long(length) => "Refused: this field holds only {length.with_noun("byte", "bytes")}."
    :not_hex(length) => "Type exactly {2 * length} hex digits, in pairs."
  }
}

pub fn show(shape: Shape, bytes: [u8], choices: [Choice] = []) -> Text {
  match shape {
    :whole(:number(format)) => show_number(format.decode(bytes), choices)
    :whole(:text(_)) => escape(without_padding(bytes))
    :whole(:bytes(_)) => bytes.map(byte => byte.hex(2)).join(" ")
    :part(format, bits) => show_number(bits.decode_in(format, bytes), choices)
  }
}

fn show_number(value: i128, choices: [Choice]) -> Text {
  choice = choices.first_where(each => each.value == value) else return "{value}"
  choice.label()
}

// The number that's meant at a prompt: the value of the choice with that name, or else what the
// digits spell.
pub spec fn meant(typed: [u8], choices: [Choice]) -> Int? {
  choice = choices.first_where(each => each.name.bytes == typed) else return number.spelled(typed)
  choice.value
}

// Returns the bytes that fill a field with the value that was typed.
pub fn parse(kind: Kind, typed: Str, choices: [Choice] = []) -> List<u8> {
  // A value never spills into the next field.
  claim if succeeds { result.size == kind.width() }

  // A text is refused if some of its bytes may have been lost on the way.
  claim if kind is :text(_) and typed.contains("\u{fffd}") { fails :not_utf8 }

  // A number is accepted exactly if it fits, and its bytes then stand for the digits or the name
  // that was typed.
  claim if kind is :number(format) {
    match meant(typed.trim(), choices) {
      some(value) if format.can_hold(value) => succeeds and format.value_of(result) == value
      some(_) => fails :out_of_range(_)
      none => fails
    }
  }

  match kind {
    :number(format) => parse_number(format, typed.trim(), choices)
    :text(length) => {
      if has_lost_bytes(typed) { fail BadValue.not_utf8 }
      var bytes = unescape(typed)
      if bytes.size > length { fail BadValue.too_long(length) }
      bytes.grow_to(length, 0)
      bytes
    }
    :bytes(length) => {
      bytes = parse_hex(typed) else fail BadValue.not_hex(length)
      if bytes.size != length { fail BadValue.not_hex(length) }
      bytes
    }
  }
}

// Returns the bytes of a whole number, which are now `bytes`, with the typed value in one part.
pub fn parse_part(
  format: Format,
  bits: Bits,
  bytes: [u8],
  typed: Str,
  choices: [Choice],
) -> List<u8> {
  claim if succeeds { result.size == format.width }

  // A value is accepted exactly if it fits. The part then stands for it, and no other bit changes.
  claim match meant(typed.trim(), choices) {
    some(value) if bits.can_hold(value) => succeeds
      and bits.value_of(format.value_of(result)) == value
      and bits.are_only_difference(format.value_of(bytes), format.value_of(result))
    some(_) => fails :out_of_bits(_)
    none => fails
  }

  value = read_number(typed.trim(), choices, :out_of_bits(bits))
  bits.encode_in(value, format, bytes) else fail BadValue.out_of_bits(bits)
}

// Pasted bytes that aren't UTF-8 arrive as U+FFFD, so there's no telling what that stands for.
pub fn has_lost_bytes(typed: Str) -> Bool { typed.contains("\u{fffd}") }

// Reads pairs of hex digits. Whitespace may come between pairs, but not inside one.
pub fn parse_hex(typed: Str) -> List<u8>? {
  var bytes = List<u8>()
  for word in typed.words() { bytes.append(try codec.from_hex(word)) }
  bytes
}

fn parse_number(format: Format, typed: Str, choices: [Choice]) -> List<u8> {
  value = read_number(typed, choices, :out_of_range(format))
  format.encode(value) else fail BadValue.out_of_range(format)
}

// Reads a choice's name or a number. Fails with `too_large` for one that no field could hold.
fn read_number(typed: Str, choices: [Choice], too_large: BadValue) -> i128 {
  if choices.first_where(each => each.name == typed) is some(choice) { return choice.value }

  number.parse(typed) catch error {
    match error {
      :malformed if choices.is_empty() => fail BadValue.not_a_number
      :malformed => fail BadValue.not_a_choice
      :too_large => fail too_large
    }
  }
}

fn without_padding(bytes: [u8]) -> [u8] {
  last = bytes.find_last_where(byte => byte != 0) else return []
  bytes[..last + 1]
}

fn escape(bytes: [u8]) -> Text {
  var text = ""
  for byte in bytes {
    match byte {
      '\\' => text.add(`\\`)
      ' '..='~' => text.push(byte)
      else => text.add("\\x{byte.hex(2)}")
    }
  }

  text
}

fn unescape(typed: Str) -> List<u8> {
  var bytes = List<u8>(), rest = typed.bytes
  while rest.first() is some(first) {
    (byte, size) = match rest {
      ['\\', '\\', ..] => (first, 2)
      ['\\', 'x', high, low, ..] => (u8(16 * escaped_digit(high) + escaped_digit(low)), 4)
      ['\\', ..] => fail BadValue.bad_escape
      else => (first, 1)
    }

    bytes.push(byte)
    rest = rest[size..]
  }

  bytes
}

fn escaped_digit(byte: u8) -> Int { byte.to_digit(16) else fail BadValue.bad_escape }
