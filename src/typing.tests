// These tests type and paste into the grid and the prompt.
import codec
import ./editor { Editor }
import /test/keystrokes {
  backspace, clear_prompt, end, escape, home, paste, redo, right, save, undo,
}

test "typing in either column updates the other" {
  var editor = Editor("abcd")
  expect editor.press("4A").contains("Jbcd")
  expect editor.press("\tq").contains("4a 71 63 64")
  expect editor.press("").contains("At 0x0002 (2) of 4 bytes, 2 changed")
}

test "one hex digit changes nothing until the second is typed" {
  var editor = Editor("abcd")
  expect editor.bytes_after("4") == "abcd" and editor.highlighted() == "4_"
  expect editor.bytes_after("{right}30") == "a0cd"
  expect editor.press("g").contains("Type a hex digit")
}

test "typing at the last byte doesn't grow the file" {
  var editor = Editor("ab")
  expect editor.bytes_after("\txyz") == "xy"
  expect editor.press("{end}é").contains("past the end") and editor.bytes_after("") == "xy"
}

test "a paste is one edit" {
  var editor = Editor("abcd")
  expect editor.bytes_after(paste("30 31\n")) == "01cd"
  expect editor.press(paste("3")).contains("pairs of hex digits")
  expect editor.bytes_after("\t" + paste("xyz")) == "01cd"
  _ = editor.press(escape)
  expect editor.bytes_after(paste("xy")) == "01xy"
  expect editor.bytes_after(undo) == "01cd"
}

test "lone hex digits aren't joined into bytes" {
  var editor = Editor("abcd", "key bytes 2")
  expect editor.press(paste("1 2 a b")).contains("pairs of hex digits")
  expect editor.press("\r{backspace.repeat(5)}a 1f 3\r").contains("Type exactly 4 hex digits")
  expect editor.bytes_after("") == "abcd"
}

const past_end = "That runs past the end of the file, which can't grow."

test "typing on at the end is refused until another kind of key is pressed" {
  var editor = Editor("abc")
  expect editor.status_after("\thello") == past_end and editor.bytes_after("") == "hel"
  expect editor.bytes_after("{end}p") == "hep"
  expect editor.bytes_after(undo) == "hel"
  expect editor.bytes_after(undo) == "hec"
}

test "a paste reaches the end even if it changes nothing" {
  var editor = Editor("abcd", "a u8")
  expect editor.status_after(paste("61 62 63 64") + "ff") == past_end
  expect editor.status_after(save) == "There's nothing to save."
}

const not_a_digit = "Type a hex digit, or press Tab for the text column."
const half_a_byte = "Refused: a byte needs two hex digits, with no space between them."
const how_to_go_on = "Typing and pasting have stopped. Press Esc or an arrow key to go on."

test "typing stops at a mistyped digit, and the screen says why and how to go on" {
  var editor = Editor([0; 4], "s bytes 4")
  editor.session.resize((80, 24))
  for keys in ["111o3344", paste("22"), " "] {
    lines = editor.press(keys).lines().map(line => "{line.trim_end()}")
    expect editor.bytes_after("") == [0x11, 0, 0, 0] and editor.cursor_after("") == 1
    expect lines.last_items(2) == [not_a_digit, how_to_go_on]
  }

  expect not editor.press(escape).contains(how_to_go_on)
  expect editor.bytes_after("22 33 44") == [0x11, 0x22, 0x33, 0x44]
  expect editor.screen.app.notice is none
}

test "a space inside a byte is refused" {
  var editor = Editor([0; 4], "s bytes 4")
  expect editor.status_after("11 2 33") == half_a_byte and editor.bytes_after("") == [0x11, 0, 0, 0]
}

test "typing stops at a byte that a checksum refuses" {
  var editor = Editor([1, 2, 3, 4, 5, 9], `r[2] {; a u8; b u8; c u8 = sum; }`)
  expect editor.bytes_after("050000050700") == [5, 0, 5, 4, 5, 9] and editor.cursor_after("") == 2
  expect editor.status_after("").starts_with("That checksum follows")
  expect editor.bytes_after("{right}0507") == [5, 0, 5, 5, 7, 0x0c]
}

test "typing stops at a key that isn't UTF-8" {
  var editor = Editor("........", "s text 8")
  editor.receive(concat(["\tcaf", [0xe9], " au"]))
  expect editor.bytes_after("") == "caf....."
  expect editor.status_after("").starts_with("Refused: that isn't UTF-8")
  _ = editor.press(escape)
  expect editor.bytes_after("e") == "cafe...."
}

type FileSize = Int where 0 <= it <= 5
type Letter = Int where 0 <= it < 3
type Letters = List<Letter> where 1 <= it.size <= 3

const letters: List<Text> = [".", "x", "é"]

// Something that's refused wherever the cursor is.
type Slip = wrong_key | key_not_utf8 | wrong_paste

// Letters are given as text in the text column, and as their bytes' digits in the hex column.
type Input =
  | type_letter(Letter)
  | paste_letters(Letters)
  | slip(Slip)
  | go_home
  | go_to_end
  | switch_column
  | unused_key
  | lose_focus

// Returns what the terminal sends, and how its refusal begins.
fn Slip.sent(self, is_hex: Bool) -> (List<u8>, Str) {
  match (self, is_hex) {
    (:wrong_key, true) => (concat(["7 "]), half_a_byte)
    (:wrong_key, false) => (concat(["\u{fffd}"]), "Refused: that isn't UTF-8")
    (:key_not_utf8, true) => ([0xe9], not_a_digit)
    (:key_not_utf8, false) => ([0xe9], "Refused: that isn't UTF-8")
    (:wrong_paste, true) => (concat([paste("7")]), "Only pairs of hex digits")
    (:wrong_paste, false) => (concat([paste("a\rb")]), "Refused: a pasted line break")
  }
}

test "each byte that's typed or pasted gets its own offset, or is refused with all that follows" (
  size: FileSize,
  inputs: List<Input>,
) {
  var editor = Editor(".".repeat(size)), expected = List.filled(size, u8('.'))
  var is_hex = true, next = 0, first_reason: Str? = none
  editor.session.resize((80, 10))  // A small screen is quicker to draw.
  for input in inputs {
    given = match input {
      :type_letter(letter) => letters[if is_hex { letter % 2 } else { letter }]
      :paste_letters(pasted) => pasted.map(letter => letters[letter]).join("")
      else => ""
    }

    if input is :slip(slip) { editor.receive(slip.sent(is_hex).0) }
    spelled = if is_hex { "{codec.hex(given)} " } else { given }
    status = editor.status_after(match input {
      :type_letter(_) => spelled
      :paste_letters(_) => paste(spelled)
      :slip(_) => ""
      :go_home => home
      :go_to_end => end
      :switch_column => if is_hex { "\t" } else { "\t\t" }
      :unused_key => backspace
      :lose_focus => "\x1b[O"
    })

    last = max(size - 1, 0)
    match input {
      :type_letter(_) | :paste_letters(_) | :slip(_) if first_reason is not none => {}
      :type_letter(_) | :paste_letters(_) if next + given.size > size => first_reason = past_end
      :type_letter(_) | :paste_letters(_) => for byte in given.bytes {
        expected[next] = byte
        next += 1
      }
      :slip(slip) => first_reason = if size > 0 and next == size {
        past_end
      } else {
        slip.sent(is_hex).1
      }
      :go_home => (next, first_reason) = (0, none)
      :go_to_end => (next, first_reason) = (last, none)
      :switch_column => (is_hex, next, first_reason) = (not is_hex, min(next, last), none)
      :unused_key => (next, first_reason) = (min(next, last), none)
      :lose_focus => {}
    }

    app = editor.screen.app
    expect app.document.current.bytes == expected and app.cursor == min(next, last)
    expect status.starts_with(first_reason else "At 0x")
    expect editor.press("").contains(how_to_go_on) == (first_reason is not none)
  }
}

test "at the end, even half a byte or a mistake is refused for that reason" {
  var editor = Editor("a")
  expect editor.status_after("78" + each("7", "g", paste("7"), paste(""))) == past_end
  expect editor.screen.app.first_digit is none
  expect editor.status_after("79") == past_end and editor.bytes_after("") == "x"
}

const latin_1_cafe: List<u8> = [0x63, 0x61, 0x66, 0xe9]

test "a paste in the text column is refused if it isn't UTF-8 or has a line break" {
  var editor = Editor("........", "s text 8")
  editor.receive("\t")
  editor.receive_paste(latin_1_cafe)
  expect editor.status_after("").starts_with("Refused: that isn't UTF-8")
  _ = editor.press(escape)
  expect editor.status_after(paste("ab\rcd")).starts_with("Refused: a pasted line break")
  expect editor.cursor_after("") == 0 and editor.status_after(undo) == "There's nothing to undo."
  expect editor.bytes_after(paste("café")) == [0x63, 0x61, 0x66, 0xc3, 0xa9, 0x2e, 0x2e, 0x2e]
}

test "a text field refuses what isn't UTF-8, and takes it as escapes" {
  var editor = Editor("........", "s text 8")
  editor.receive("\r{clear_prompt}")
  editor.receive_paste(latin_1_cafe)
  expect editor.status_after("\r").starts_with("Refused: that isn't UTF-8")
  expect editor.screen.app.prompt is not none and editor.bytes_after("") == "........"
  expect editor.bytes_after("{clear_prompt}caf\\xe9\r") == [0x63, 0x61, 0x66, 0xe9, 0, 0, 0, 0]
  expect editor.bytes_after("\r{clear_prompt}\\xef\\xbf\\xbd\r")
    == [0xef, 0xbf, 0xbd, 0, 0, 0, 0, 0]
}

type Piece = byte(u8) | char(Char) | line_feed | carriage_return | replacement_char
type Copied = List<Piece> where it.size <= 8

fn bytes_of(pieces: [Piece]) -> List<u8> {
  pieces.flat_map(piece => match piece {
    :byte(byte) => concat([[byte]])
    :char(char) => concat(["{char}"])
    :line_feed => concat(["\n"])
    :carriage_return => concat(["\r"])
    :replacement_char => concat(["\u{fffd}"])
  })
}

test "a paste writes the bytes that were copied, or is refused if they can't be known" (
  pieces: Copied,
  is_at_prompt: Bool,
) {
  // A prompt has its own rules for line breaks and backslashes.
  copied = bytes_of(pieces).filter(byte => not (is_at_prompt and byte is '\n' | '\r' | '\\'))
  opened = List.filled(32, u8(0))
  var editor = Editor(opened, "s text 32")
  editor.receive(if is_at_prompt { "\r" } else { "\t" })
  editor.receive_paste(copied.replace("\n", "\r"))  // As most terminals do.
  status = editor.status_after(if is_at_prompt { "\r" } else { "" })

  if copied.utf8() is some(text) and not text.chars.any(char => char is '\n' | '\r' | '\u{fffd}') {
    expect editor.bytes_after("") == concat([copied, opened[copied.size..]])
  } else {
    expect status.starts_with("Refused") and editor.cursor_after("") == 0
    expect editor.bytes_after("") == opened
  }
}

test "a line feed is refused even from a terminal that doesn't change it" {
  var editor = Editor("....")
  expect editor.status_after("\t" + paste(each("a\nb", "a\r\n"))).starts_with("Refused")
  expect editor.bytes_after("") == "...."
}

test "a prompt makes a pasted line break a space, and drops one at the end" {
  var editor = Editor("....", "s text 4")
  expect editor.bytes_after("\r{clear_prompt}" + paste("a\r\nb\r") + "\r") == "a b\x00"
}

test "a key that isn't UTF-8 is refused, and so is the character that stands for one" {
  (place, key): (Str, List<u8>) =
    each(("\t", [0xe9]), ("\t", [0x80]), ("\t", [0xef, 0xbf, 0xbd]), ("\r", [0xe9]))
  var editor = Editor("....", "s text 4")
  editor.receive(concat([place, key]))
  expect editor.status_after("").starts_with("Refused: that isn't UTF-8")
  expect editor.cursor_after("") == 0 and editor.bytes_after("") == "...."
}

test "a refused undo or redo doesn't stop typing" {
  var editor = Editor([1, 2], "a u8; b u8")
  expect editor.status_after(undo) == "There's nothing to undo."
  expect editor.status_after("05{redo}") == "There's nothing to redo."
  expect editor.bytes_after("06") == [5, 6]
}

test "typing and pasting do nothing in the list of fields" {
  var editor = Editor([1, 2], "a u8; b u8")
  expect editor.status_after("\t\t55{paste("66")}") == "At 0x0000 (0) of 2 bytes, 0 changed"
  expect editor.bytes_after("") == [1, 2] and not editor.press("").contains(how_to_go_on)
}
