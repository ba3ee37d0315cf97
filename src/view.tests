// These tests type into the view, with no terminal.
import extra/tui
import ./document { Document }

const up = "\x1b[A"
const down = "\x1b[B"
const right = "\x1b[C"
const left = "\x1b[D"
const home = "\x1b[H"
const end = "\x1b[F"
const page_down = "\x1b[6~"
const undo = "\x1a"
const quit = "\x11"
const redo = "\x19"

fn paste(text: Str) -> Text { "\x1b[200~{text}\x1b[201~" }

type Editor { screen: Screen, session: ui.Session }

fn Editor.new(bytes: [u8]) -> Editor {
  app = App("a.bin", "a.bin", "a.changes", Document(bytes))
  Editor { screen: Screen { app }, session: ui.Session.new((120, 24)) }
}

fn Editor.frame(edit self) -> tui.Frame {
  @session.render((edit provider) => with ui.View = edit provider { show(edit @screen) })
}

// Types the keys, and returns the text on the screen.
fn Editor.press(edit self, keys: Str) -> Text {
  @session.send_keys(keys)
  @frame().text()
}

fn Editor.cursor_after(edit self, keys: Str) -> Size {
  _ = @press(keys)
  @screen.app.cursor
}

fn Editor.bytes_after(edit self, keys: Str) -> List<u8> {
  _ = @press(keys)
  @screen.app.document.current.bytes
}

fn Editor.highlighted(edit self) -> Text { ui.highlighted_text(@frame()).trim() }

test "bytes are shown as hex and as text" {
  var editor = Editor("Hello,\x00\x1b\x7f world!~ok")
  shown = editor.press("")
  expect shown.contains(
    "0000  48 65 6c 6c  6f 2c 00 1b  7f 20 77 6f  72 6c 64 21  Hello,... world!"
  )
  expect shown.contains("0010  7e 6f 6b  ") and shown.contains("  ~ok ")
}

test "Tab moves the cursor between the columns" {
  var editor = Editor("AB")
  expect editor.cursor_after(right) == 1 and editor.highlighted() == "42"
  expect editor.cursor_after("\t") == 1 and editor.highlighted() == "B"
}

test "the cursor stays inside the file" {
  var editor = Editor("x".repeat(20))
  expect editor.cursor_after(left) == 0
  expect editor.cursor_after("{right}{up}") == 1
  expect editor.cursor_after(down) == 17
  expect editor.cursor_after(down) == 19
  expect editor.cursor_after(right) == 19
  expect editor.cursor_after(up) == 3
}

test "the grid scrolls to follow the cursor" {
  var editor = Editor("x".repeat(4096))
  expect editor.press(end).contains("0ff0  78")
  expect editor.press(up).contains("0ff0  78")
  expect editor.press(home).contains("0000  78")
  expect not editor.press(page_down).contains("0000  78")
}

test "a narrow terminal has fewer bytes in a row" {
  var editor = Editor("abcdefghijkl")
  editor.session.resize((40, 10))
  expect editor.press("").contains("0004  65 66 67 68  efgh")
}

test "an empty file says so" {
  var editor = Editor("")
  expect editor.press("{down}{end}{left}").contains("The file is empty.")
}

test "typing in either column updates the other" {
  var editor = Editor("abcd")
  expect editor.press("4A").contains("Jbcd")
  expect editor.press("\tq").contains("4a 71 63 64")
  expect editor.press("").contains("At 0x0002 (2) of 4 bytes, 2 changed")
}

test "one hex digit changes nothing until the second is typed" {
  var editor = Editor("abcd")
  expect editor.bytes_after("4") == "abcd" and editor.highlighted() == "4_"
  expect editor.bytes_after("{right}30") == "a0cd"
  expect editor.press("g").contains("Type a hex digit")
}

test "typing at the last byte doesn't grow the file" {
  var editor = Editor("ab")
  expect editor.bytes_after("\txyz") == "xz"
  expect editor.press("é").contains("past the end") and editor.bytes_after("") == "xz"
}

test "a paste is one edit" {
  var editor = Editor("abcd")
  expect editor.bytes_after(paste("30 31\n")) == "01cd"
  expect editor.press(paste("3")).contains("pairs of hex digits")
  expect editor.bytes_after("\t" + paste("xyz")) == "01cd"
  expect editor.bytes_after(paste("xy")) == "01xy"
  expect editor.bytes_after(undo) == "01cd"
}

test "undo and redo go to the edit" {
  var editor = Editor("abcd")
  expect editor.cursor_after("{right}30{end}{undo}") == 1
  expect editor.press(undo).contains("nothing to undo")
  expect editor.bytes_after(redo) == "a0cd"
}

test "quitting with unsaved edits asks first" {
  var editor = Editor("abcd")
  key = each(quit, "\x03")
  expect editor.press("\tx{key}").contains("Quit without saving? (y/n)")
  expect editor.bytes_after("n") == "xbcd" and not editor.session.has_quit()
  expect editor.bytes_after("{key}y") == "xbcd" and editor.session.has_quit()
}
