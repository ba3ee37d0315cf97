// These tests type into the view, with no terminal.
import ./changes
import ./editor { Editor }
import ./helpers { radio_bytes, radio_layout }
import /test/keystrokes {
  backspace, down, end, escape, go_to, home, left, page_down, page_up, paste, quit, redo, right,
  undo, up,
}

test "bytes are shown as hex and as text" {
  var editor = Editor("Hello,\x00\x1b\x7f world!~ok")
  shown = editor.press("")
  expect shown.contains(
    "0000  48 65 6c 6c  6f 2c 00 1b  7f 20 77 6f  72 6c 64 21  Hello,... world!"
  )
  expect shown.contains("0010  7e 6f 6b  ") and shown.contains("  ~ok ")
}

test "Tab moves the cursor between the columns" {
  var editor = Editor("AB")
  expect editor.cursor_after(right) == 1 and editor.highlighted() == "42"
  expect editor.cursor_after("\t") == 1 and editor.highlighted() == "B"
}

test "the cursor stays inside the file" {
  var editor = Editor("x".repeat(20))
  expect editor.cursor_after(left) == 0
  expect editor.cursor_after("{right}{up}") == 1
  expect editor.cursor_after(down) == 17
  expect editor.cursor_after(down) == 19
  expect editor.cursor_after(right) == 19
  expect editor.cursor_after(up) == 3
}

test "the grid scrolls to follow the cursor" {
  var editor = Editor("x".repeat(4096))
  expect editor.press(end).contains("0ff0  78")
  expect editor.press(up).contains("0ff0  78")
  expect editor.press(home).contains("0000  78")
  expect not editor.press(page_down).contains("0000  78")
}

test "a narrow terminal has fewer bytes in a row" {
  var editor = Editor("abcdefghijkl")
  editor.session.resize((40, 10))
  expect editor.press("").contains("0004  65 66 67 68  efgh")
}

test "an empty file says so" {
  var editor = Editor("")
  expect editor.press("{down}{end}{left}").contains("The file is empty.")
}

test "typing in either column updates the other" {
  var editor = Editor("abcd")
  expect editor.press("4A").contains("Jbcd")
  expect editor.press("\tq").contains("4a 71 63 64")
  expect editor.press("").contains("At 0x0002 (2) of 4 bytes, 2 changed")
}

test "one hex digit changes nothing until the second is typed" {
  var editor = Editor("abcd")
  expect editor.bytes_after("4") == "abcd" and editor.highlighted() == "4_"
  expect editor.bytes_after("{right}30") == "a0cd"
  expect editor.press("g").contains("Type a hex digit")
}

test "typing at the last byte doesn't grow the file" {
  var editor = Editor("ab")
  expect editor.bytes_after("\txyz") == "xy"
  expect editor.press("{end}é").contains("past the end") and editor.bytes_after("") == "xy"
}

test "a paste is one edit" {
  var editor = Editor("abcd")
  expect editor.bytes_after(paste("30 31\n")) == "01cd"
  expect editor.press(paste("3")).contains("pairs of hex digits")
  expect editor.bytes_after("\t" + paste("xyz")) == "01cd"
  _ = editor.press(escape)
  expect editor.bytes_after(paste("xy")) == "01xy"
  expect editor.bytes_after(undo) == "01cd"
}

test "lone hex digits aren't joined into bytes" {
  var editor = Editor("abcd", "key bytes 2")
  expect editor.press(paste("1 2 a b")).contains("pairs of hex digits")
  expect editor.press("\r{backspace.repeat(5)}a 1f 3\r").contains("Type exactly 4 hex digits")
  expect editor.bytes_after("") == "abcd"
}

test "undo and redo go to the edit" {
  var editor = Editor("abcd")
  expect editor.cursor_after("{right}30{end}{undo}") == 1
  expect editor.press(undo).contains("nothing to undo")
  expect editor.bytes_after(redo) == "a0cd"
}

test "quitting with unsaved edits asks first" {
  var editor = Editor("abcd")
  key = each(quit, "\x03")
  expect editor.press("\tx{key}").contains("Quit without saving? (y/n)")
  expect editor.bytes_after("n") == "xbcd" and not editor.session.has_quit()
  expect editor.bytes_after("{key}y") == "xbcd" and editor.session.has_quit()
}

test "the panel decodes the field under the cursor, and follows edits in the grid" {
  var editor = Editor("hi\x01\x02?", "name text 2; port u16 big")
  expect editor.panel_after("")[..3] == ["name", `"hi"`, "text 2 at 0x0000"]
  expect editor.panel_after(right.repeat(3))[..4]
    == ["port", "258", "u16 big-endian at 0x0002", "0 to 65535"]
  expect editor.panel_after("ff").has("port 511")
  expect editor.panel_after("")[0] == "The layout ends before here."
  expect editor.panel_after("\t{home}H").has(`name "Hi"`)
}

test "a text ends in an ellipsis unless the rest is known to be padding" {
  (size, last, shown): (Size, u8, Str) =
    each((1000, 0, `"hi"`), (1000, 1, `"hi…"`), (100_000, 1, `"hi…"`))
  var editor = Editor(concat(["hi", List.filled(size - 3, u8(0)), [last]]), "name text {size}")
  expect editor.panel_after("")[1] == shown
}

test "changing a count moves the later fields and flags those past the end" {
  var editor = Editor([1, 10, 20, 30], "n u8; a[n] u8; z u8")
  expect editor.panel_after("")[4..7] == ["n 1", "a[0] 10", "z 20"]
  expect editor.panel_after("02")[4..8] == ["n 2", "a[0] 10", "a[1] 20", "z 30"]
  expect editor.panel_after("{home}09")[8..10] == ["a[3..8] ! past the end", "z ! past the end"]
  expect editor.press("").contains("The layout runs past the end at a[3..8].")
  expect editor.bytes_after("") == [9, 10, 20, 30]
  expect not editor.press(undo).contains("past the end")
}

test "the panel's list moves the cursor by fields" {
  var editor = Editor([1, 0, 2], "a u16; b u8; c u8")
  expect editor.cursor_after("\t\t{down}") == 2 and editor.highlighted().starts_with("b ")
  expect editor.panel_after(end)[..2] == ["c", "Runs past the end of the file"]
  expect editor.panel_after("\t")[0] == "b"
}

test "setting a number by name updates the hex and the text" {
  var editor = Editor("....", "a u8; port u16 big")
  expect editor.press("{right}{right}\r").contains("port =")
  shown = editor.press("16706\r")
  expect shown.contains("2e 41 42 2e") and shown.contains(".AB.") and not shown.contains("port =")
  expect editor.bytes_after(undo) == "...."
}

test "a number that's too large is refused, and can be corrected" {
  var editor = Editor([1, 2], "a u8; b u8")
  expect editor.press("\r256\r").contains("Refused: u8 holds 0 to 255.")
  expect editor.bytes_after("") == [1, 2]
  expect editor.bytes_after("{backspace}5\r") == [255, 2]
}

test "a field that a count has moved takes the ends of its range, and nothing beyond them" {
  (width, sign, order) = (each(1..9), each("u", "i"), each("little", "big"))
  filler = List.filled(width + 3, u8(0x55))
  var editor = Editor(concat([[1], filler]), "n u8; a[n] u8; v {sign}{8 * width} {order}")
  before = editor.bytes_after("02{go_to}3\r")

  // Each end has its first byte, in big-endian order, and then the rest.
  half = i128(u64(1) << (8 * width - 1))
  (limit, beyond, first, rest): (i128, i128, u8, u8) = match (sign, each("low", "high")) {
    ("u", "low") => (0, -1, 0, 0)
    ("u", _) => (2 * half - 1, 2 * half, 0xff, 0xff)
    (_, "low") => (-half, -half - 1, 0x80, 0)
    else => (half - 1, half, 0x7f, 0xff)
  }

  expect editor.press("\r{beyond}\r").contains("Refused") and editor.bytes_after(escape) == before

  var stored = List.filled(width, rest)
  stored[if order == "big" { 0 } else { width - 1 }] = first
  expect editor.bytes_after("\r{limit}\r") == concat([before[..3], stored, [0x55]])
  expect editor.panel_after("")[..2] == ["v", "{limit}"]
}

test "a text is amended, and has to fit" {
  var editor = Editor("ab\x00!", "name text 3")
  expect editor.press("\rcd\r").contains("holds only 3 bytes")
  expect editor.bytes_after("{backspace.repeat(3)}\r") == "a\x00\x00!"
}

test "a long name leaves room for what's typed" {
  var editor = Editor([1], "{"a".repeat(80)} u8")
  editor.session.resize((80, 24))
  expect editor.press("\r123").contains("123")
}

type Columns = Int where 44 <= it <= 160

test "the longest number can be read as it's typed, whatever the name and the screen" (
  name_size: u8,
  columns: Columns,
) {
  name = "a".repeat(1 + Int(name_size))
  var editor = Editor(List.filled(8, u8(0)), "{name} i64")
  editor.session.resize((columns, 24))
  number = "{Int.min_value()}"
  prompt = editor.press("\r{number}").lines().last() else panic("the screen has lines")
  expect prompt.trim_end().ends_with("{name.last_bytes(19)} = {number}")
}

test "a prompt can be canceled" {
  var editor = Editor([1], "a u8")
  expect not editor.press("\r9" + each(escape, "\x03")).contains("a =")
  expect editor.bytes_after("") == [1] and not editor.session.has_quit()
}

test "only a field that's wholly in the file can be set" {
  var cut_short = Editor([1], "a u16"), undescribed = Editor([1])
  expect cut_short.press("\r").contains("a runs past the end, so it can't be set.")
  expect undescribed.press("\r").contains("There's no field here.")
}

test "Ctrl-G goes to an offset" {
  var editor = Editor("x".repeat(32))
  expect editor.cursor_after("{go_to}0x1f\r") == 31
  expect editor.press("{go_to}32\r").contains("outside the file")
}

test "a wrong checksum is flagged, and Enter offers the right value" {
  var editor = Editor([1, 2, 9], "a[2] u8; check u8 = sum")
  expect editor.press("").contains("The checksum in check is wrong.")
  expect editor.panel_after(end).has("Should be 3") and editor.panel_after("").has("check ! 9")
  expect editor.bytes_after("") == [1, 2, 9]
  expect editor.bytes_after("\r\r") == [1, 2, 3] and not editor.press("").contains("wrong")
}

test "the README's example" {
  var editor = Editor(radio_bytes, radio_layout)
  expect editor.panel_after("\t\t{down.repeat(3)}\r11\r")[..2] == ["volume", "11"]
  expect changes.listing(editor.screen.app.document.current.changes)
    == "# offset old new\n0x00000010 07 0b\n0x00000047 f6 fa\n"
}

test "a page is the grid's rows, or half as many rows in the list of fields" {
  var editor = Editor(List.filled(400, u8(0)), "v[200] u16")
  editor.session.resize((80, 24))
  for offset in [160, 320, 399] { expect editor.cursor_after(page_down) == offset }
  for offset in [239, 79, 0] { expect editor.cursor_after(page_up) == offset }

  expect editor.cursor_after("\t\t{page_down}") == 20 and editor.cursor_after(page_down) == 40
  expect editor.cursor_after(page_up) == 20 and editor.panel_after("")[0] == "v[10]"
}

test "at a prompt, Ctrl-Z and Ctrl-Q only close it" {
  var editor = Editor([1, 2], "a u8; b u8")
  expect editor.bytes_after("05\r7" + each(undo, quit)) == [5, 2]
  app = editor.screen.app
  expect app.prompt is none and app.cursor == 1
  expect app.question is none and not editor.session.has_quit()
}

test "an offset that isn't a number is refused, and can be corrected" {
  var editor = Editor([1, 2], "a u8; b u8")
  expect editor.status_after("{go_to}1f\r") == "Type an offset, such as 64 or 0x40."
  expect editor.press("").contains("Go to offset: 1f")
  expect editor.cursor_after("{backspace}\r") == 1
}
