// The editor's view with no terminal, for the tests that type into it.
import io
import extra/term_ui as ui
import extra/tui
import ./app { App }
import ./document { Document }
import ./view { Screen }
import ./helpers { layout_of }
import /test/keystrokes { clear_prompt, down, home, put_back, tab }

pub type Editor { pub screen: Screen, pub session: ui.Session }

pub fn Editor.new(bytes: [u8], layout: Str = "") -> Editor {
  app = App("a.bin", "a.bin", "a.changes", Document(bytes, layout_of(layout)))
  Editor { screen: Screen { app }, session: ui.Session.new((120, 24)) }
}

// Opens a file on the test's disk.
pub fn Editor.open(file: Path, layout: Str = "a u8", list: Path = "a.bin.changes") -> Editor {
  app = App("a.bin", file, list, Document(io.read(file), layout_of(layout)))
  Editor { screen: Screen { app }, session: ui.Session.new((80, 24)) }
}

// Writes a.bin on the test's disk, and opens it.
pub fn Editor.on_disk(bytes: [u8], layout: Str) -> Editor {
  io.save("a.bin", bytes)
  Editor.open("a.bin", layout)
}

pub fn Editor.frame(edit self) -> tui.Frame {
  @session.render((edit provider) => with ui.View = edit provider { view.show(edit @screen) })
}

// Types the keys, and returns the text on the screen.
pub fn Editor.press(edit self, keys: Str) -> Text {
  @session.send_keys(keys)
  @frame().text()
}

// Queues what a terminal sends, which needn't be UTF-8, to come before the next keys.
pub fn Editor.receive(edit self, bytes: [u8]) {
  var parser = tui.InputParser.new(Size.max_items())
  parser.push(bytes)
  parser.flush()
  while parser.next() is some(event) { @session.send_event(event) }
}

pub fn Editor.receive_paste(edit self, bytes: [u8]) {
  @receive(concat(["\x1b[200~", bytes, "\x1b[201~"]))
}

// Types the keys, and returns the status line.
pub fn Editor.status_after(edit self, keys: Str) -> Text {
  lines = @press(keys).lines()
  lines[lines.size - 2].trim_end()
}

pub fn Editor.cursor_after(edit self, keys: Str) -> Size {
  _ = @press(keys)
  @screen.app.cursor
}

pub fn Editor.bytes_after(edit self, keys: Str) -> List<u8> {
  _ = @press(keys)
  @screen.app.document.current.bytes
}

// Types the keys, and returns the side panel's lines with single spaces between their words.
pub fn Editor.panel_after(edit self, keys: Str) -> List<Text> {
  @press(keys).lines().filter_map(line => {
    (_, panel) = line.cut_text("││")
    (try panel).trim_suffix("│").words().list().join(" ")
  })
}

pub fn Editor.highlighted(edit self) -> Text { ui.highlighted_text(@frame()).trim() }

// Goes to the list of fields, and to the row with this name. Tab then goes to its first byte in the
// hex column.
pub fn Editor.select(edit self, name: Str) {
  for _ in 0..2 {
    if @screen.app.pane is not :fields { _ = @press(tab) }
  }

  _ = @press(home)
  for _ in 0..@screen.app.row_count() {
    if @panel_after("")[0] == name { return }
    _ = @press(down)
  }

  panic("there's no row for {name}")
}

// Sets a value from the list of fields, and returns the file's bytes.
pub fn Editor.set(edit self, name: Str, value: Str) -> List<u8> {
  @select(name)
  @bytes_after("\r{clear_prompt}{value}\r")
}

// Presses Ctrl-R on a row in the list of fields, and returns the status line.
pub fn Editor.put_back(edit self, name: Str) -> Text {
  @select(name)
  @status_after(put_back)
}
