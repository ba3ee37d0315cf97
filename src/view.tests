// These tests type into the view, with no terminal.
import ./changes
import ./editor { Editor }
import ./helpers { radio_bytes, radio_layout, settings_bytes, settings_layout }
import /test/keystrokes { down, end, home, left, page_down, page_up, quit, redo, right, undo, up }

test "bytes are shown as hex and as text" {
  var editor = Editor("Hello,\x00\x1b\x7f world!~ok")
  shown = editor.press("")
  expect shown.contains(
    "0000  48 65 6c 6c  6f 2c 00 1b  7f 20 77 6f  72 6c 64 21  Hello,... world!"
  )
  expect shown.contains("0010  7e 6f 6b  ") and shown.contains("  ~ok ")
}

test "Tab moves the cursor between the columns" {
  var editor = Editor("AB")
  expect editor.cursor_after(right) == 1 and editor.highlighted() == "42"
  expect editor.cursor_after("\t") == 1 and editor.highlighted() == "B"
}

test "the cursor stays inside the file" {
  var editor = Editor("x".repeat(20))
  expect editor.cursor_after(left) == 0
  expect editor.cursor_after("{right}{up}") == 1
  expect editor.cursor_after(down) == 17
  expect editor.cursor_after(down) == 19
  expect editor.cursor_after(right) == 19
  expect editor.cursor_after(up) == 3
}

test "the grid scrolls to follow the cursor" {
  var editor = Editor("x".repeat(4096))
  expect editor.press(end).contains("0ff0  78")
  expect editor.press(up).contains("0ff0  78")
  expect editor.press(home).contains("0000  78")
  expect not editor.press(page_down).contains("0000  78")
}

test "a narrow terminal has fewer bytes in a row" {
  var editor = Editor("abcdefghijkl")
  editor.session.resize((40, 10))
  expect editor.press("").contains("0004  65 66 67 68  efgh")
}

test "an empty file says so" {
  var editor = Editor("")
  expect editor.press("{down}{end}{left}").contains("The file is empty.")
}

test "undo and redo go to the edit" {
  var editor = Editor("abcd")
  expect editor.cursor_after("{right}30{end}{undo}") == 1
  expect editor.press(undo).contains("nothing to undo")
  expect editor.bytes_after(redo) == "a0cd"
}

test "quitting with unsaved edits asks first" {
  var editor = Editor("abcd")
  key = each(quit, "\x03")
  expect editor.press("\tx{key}").contains("Quit without saving? (y/n)")
  expect editor.bytes_after("n") == "xbcd" and not editor.session.has_quit()
  expect editor.bytes_after("{key}y") == "xbcd" and editor.session.has_quit()
}

test "the panel decodes the field under the cursor, and follows edits in the grid" {
  var editor = Editor("hi\x01\x02?", "name text 2; port u16 big")
  expect editor.panel_after("")[..3] == ["name", `"hi"`, "text 2 at 0x0000"]
  expect editor.panel_after(right.repeat(3))[..4]
    == ["port", "258", "u16 big-endian at 0x0002", "0 to 65535"]
  expect editor.panel_after("ff").has("port 511")
  expect editor.panel_after("")[0] == "The layout ends before here."
  expect editor.panel_after("\t{home}H").has(`name "Hi"`)
}

test "a text ends in an ellipsis unless the rest is known to be padding" {
  (size, last, shown): (Size, u8, Str) =
    each((1000, 0, `"hi"`), (1000, 1, `"hi…"`), (100_000, 1, `"hi…"`))
  var editor = Editor(concat(["hi", List.filled(size - 3, u8(0)), [last]]), "name text {size}")
  expect editor.panel_after("")[1] == shown
}

test "changing a count moves the later fields and flags those past the end" {
  var editor = Editor([1, 10, 20, 30], "n u8; a[n] u8; z u8")
  expect editor.panel_after("")[4..7] == ["n 1", "a[0] 10", "z 20"]
  expect editor.panel_after("02")[4..8] == ["n 2", "a[0] 10", "a[1] 20", "z 30"]
  expect editor.panel_after("{home}09")[8..10] == ["a[3..8] ! past the end", "z ! past the end"]
  expect editor.press("").contains("The layout runs past the end at a[3..8].")
  expect editor.bytes_after("") == [9, 10, 20, 30]
  expect not editor.press(undo).contains("past the end")
}

test "the panel's list moves the cursor by fields" {
  var editor = Editor([1, 0, 2], "a u16; b u8; c u8")
  expect editor.cursor_after("\t\t{down}") == 2 and editor.highlighted().starts_with("b ")
  expect editor.panel_after(end)[..2] == ["c", "Runs past the end of the file"]
  expect editor.panel_after("\t")[0] == "b"
}

test "the README's example" {
  var editor = Editor(radio_bytes, radio_layout)
  expect editor.panel_after("\t\t{down.repeat(3)}\r11\r")[..2] == ["volume", "11"]
  expect changes.listing(editor.screen.app.document.current.changes)
    == "# offset old new\n0x00000010 07 0b\n0x00000047 f6 fa\n"
}

test "a page is the grid's rows, or half as many rows in the list of fields" {
  var editor = Editor(List.filled(400, u8(0)), "v[200] u16")
  editor.session.resize((80, 24))
  for offset in [160, 320, 399] { expect editor.cursor_after(page_down) == offset }
  for offset in [239, 79, 0] { expect editor.cursor_after(page_up) == offset }

  expect editor.cursor_after("\t\t{page_down}") == 20 and editor.cursor_after(page_down) == 40
  expect editor.cursor_after(page_up) == 20 and editor.panel_after("")[0] == "v[10]"
}

test "the help names every key in 80 columns" {
  var editor = Editor(settings_bytes, settings_layout)
  editor.session.resize((80, 24))
  expect editor.press("").lines()[23].trim_end()
    == "Tab pane  Enter set  ^R put back  ^G go to  ^Z undo  ^Y redo  ^S save  ^Q quit"
}
