// These tests set values and go to offsets, at the prompt.
import ./editor { Editor }
import /test/keystrokes { backspace, escape, go_to, quit, right, undo }

test "setting a number by name updates the hex and the text" {
  var editor = Editor("....", "a u8; port u16 big")
  expect editor.press("{right}{right}\r").contains("port =")
  shown = editor.press("16706\r")
  expect shown.contains("2e 41 42 2e") and shown.contains(".AB.") and not shown.contains("port =")
  expect editor.bytes_after(undo) == "...."
}

test "a number that's too large is refused, and can be corrected" {
  var editor = Editor([1, 2], "a u8; b u8")
  expect editor.press("\r256\r").contains("Refused: u8 holds 0 to 255.")
  expect editor.bytes_after("") == [1, 2]
  expect editor.bytes_after("{backspace}5\r") == [255, 2]
}

test "a field that a count has moved takes the ends of its range, and nothing beyond them" {
  (width, sign, order) = (each(1..9), each("u", "i"), each("little", "big"))
  filler = List.filled(width + 3, u8(0x55))
  var editor = Editor(concat([[1], filler]), "n u8; a[n] u8; v {sign}{8 * width} {order}")
  before = editor.bytes_after("02{go_to}3\r")

  // Each end has its first byte, in big-endian order, and then the rest.
  half = i128(u64(1) << (8 * width - 1))
  (limit, beyond, first, rest): (i128, i128, u8, u8) = match (sign, each("low", "high")) {
    ("u", "low") => (0, -1, 0, 0)
    ("u", _) => (2 * half - 1, 2 * half, 0xff, 0xff)
    (_, "low") => (-half, -half - 1, 0x80, 0)
    else => (half - 1, half, 0x7f, 0xff)
  }

  expect editor.press("\r{beyond}\r").contains("Refused") and editor.bytes_after(escape) == before

  var stored = List.filled(width, rest)
  stored[if order == "big" { 0 } else { width - 1 }] = first
  expect editor.bytes_after("\r{limit}\r") == concat([before[..3], stored, [0x55]])
  expect editor.panel_after("")[..2] == ["v", "{limit}"]
}

test "a text is amended, and has to fit" {
  var editor = Editor("ab\x00!", "name text 3")
  expect editor.press("\rcd\r").contains("holds only 3 bytes")
  expect editor.bytes_after("{backspace.repeat(3)}\r") == "a\x00\x00!"
}

test "only a field that's wholly in the file can be set" {
  var cut_short = Editor([1], "a u16"), undescribed = Editor([1])
  expect cut_short.press("\r").contains("a runs past the end, so it can't be set.")
  expect undescribed.press("\r").contains("There's no field here.")
}

test "a prompt can be canceled" {
  var editor = Editor([1], "a u8")
  expect not editor.press("\r9" + each(escape, "\x03")).contains("a =")
  expect editor.bytes_after("") == [1] and not editor.session.has_quit()
}

test "at a prompt, Ctrl-Z and Ctrl-Q only close it" {
  var editor = Editor([1, 2], "a u8; b u8")
  expect editor.bytes_after("05\r7" + each(undo, quit)) == [5, 2]
  app = editor.screen.app
  expect app.prompt is none and app.cursor == 1
  expect app.question is none and not editor.session.has_quit()
}

test "Ctrl-G goes to an offset" {
  var editor = Editor("x".repeat(32))
  expect editor.cursor_after("{go_to}0x1f\r") == 31
  expect editor.press("{go_to}32\r").contains("outside the file")
}

test "an offset that isn't a number is refused, and can be corrected" {
  var editor = Editor([1, 2], "a u8; b u8")
  expect editor.status_after("{go_to}1f\r") == "Type an offset, such as 64 or 0x40."
  expect editor.press("").contains("Go to offset: 1f")
  expect editor.cursor_after("{backspace}\r") == 1
}
