// Typing and pasting in the grid. Only this file changes `App.typing` and `App.first_digit`.
part of app

// How a run of typing and pasting in the grid stands. A key of another kind begins a new one.
pub type Typing =
  | open
  | at_end   // It has reached the last byte, where the cursor has to stay.
  | stopped  // Something was refused, so what follows it would land at the wrong offset.

pub type HexDigit = Int where 0 <= it < 16

// What the user typed or pasted.
pub type Typed = char(Char) | paste(Str) | not_utf8

const lost_bytes = "Refused: that isn't UTF-8, or is U+FFFD. Enter its bytes in the hex column."

pub fn App.type_in_pane(edit self, typed: Typed) {
  // The status line keeps the reason why it stopped.
  if @typing is :stopped { return }

  @notice = none
  match @pane {
    :hex => @type_in_hex_column(typed)
    :text => @type_in_text_column(typed)
    :fields => {}
  }
}

// Lets the byte under the cursor be typed from its first digit, even if it's the last or was
// refused.
pub fn App.restart_typing(edit self) {
  @typing = :open
  @first_digit = none
}

// Every refusal of typing or of a paste is made by this.
fn App.stop_typing(edit self, why: Str) {
  @refuse(why)
  @typing = :stopped
  @first_digit = none
}

fn App.type_in_hex_column(edit self, typed: Typed) {
  match typed {
    :char(' ') if @first_digit is none => {}  // A space between bytes is ignored.
    _ if @typing is :at_end => @stop_typing(Refusal.past_end.message)
    :paste(text) => @paste_hex(text)
    :char(char) if char.to_digit(16) is some(digit) => @type_digit(digit)
    :char(' ') => @stop_typing("Refused: a byte needs two hex digits, with no space between them.")
    else => @stop_typing("Type a hex digit, or press Tab for the text column.")
  }
}

fn App.type_digit(edit self, digit: HexDigit) {
  match @first_digit {
    some(first) => @type_bytes([u8(first * 16 + digit)])
    none => @first_digit = digit
  }
}

fn App.paste_hex(edit self, text: Str) {
  bytes =
    values.parse_hex(text) else return @stop_typing("Only pairs of hex digits can be pasted here.")
  @type_bytes(bytes)
}

fn App.type_in_text_column(edit self, typed: Typed) {
  match typed {
    _ if @typing is :at_end => @stop_typing(Refusal.past_end.message)
    :paste(text) => @type_text(text)
    :char(char) => @type_text("{char}")
    :not_utf8 => @stop_typing(lost_bytes)
  }
}

// Writes this text, unless it may not be what the user gave.
fn App.type_text(edit self, text: Str) {
  claim before App.type_bytes(_, bytes) { bytes == text.bytes }
  claim if text.contains("\u{fffd}") or text.bytes.has(0x0a) or text.bytes.has(0x0d) {
    @notice is some(:error(_)) and @cursor == old @cursor and identical(@document, old @document)
  } else {
    App.type_bytes called
  }

  if values.has_lost_bytes(text) { return @stop_typing(lost_bytes) }

  // Most terminals paste a line feed as a carriage return.
  if text.has('\r') or text.has('\n') {
    return @stop_typing("Refused: a pasted line break may be 0a or 0d. Enter it in the hex column.")
  }

  @type_bytes(text)
}

// Overwrites the bytes at the cursor, and moves past them.
fn App.type_bytes(edit self, bytes: [u8]) {
  // The bytes are where the cursor was, and the next ones go after them. Otherwise nothing changes.
  claim if Document.write never failed {
    next = old @cursor + bytes.size
    @document.current.bytes[old @cursor..next] == bytes
      and if next == @size() { @typing is :at_end } else { @cursor == next }
  } else {
    @notice is some(:error(_)) and @cursor == old @cursor and identical(@document, old @document)
  }

  @document.write(@cursor, bytes) catch refusal { return @stop_typing(refusal.message) }
  prove @cursor + bytes.size <= @size()
  @first_digit = none
  if @cursor + bytes.size == @size() { @typing = :at_end }
  @move_by(bytes.size)
}
