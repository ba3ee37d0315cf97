// Types into the built program, PROGRAM, on a terminal of its own, and checks what it saves.
import exec
import file_details
import io
import net
import settings
import tasks
import extra/tui
import /test/keystrokes {
  end, enter, home, paste, put_back, quit, right, save, tab, to_list, undo, up,
}

const record_count = 1_000_000
const record_size = 16
const layout = """
  count u32
  records[count] \{
    name text 15
    check u8 = sum
  }
  total u16 big = sum records
  """

const expected_list = """
  # offset old new
  0x00f423f4 00 41
  0x00f42403 00 41
  0x00f42405 00 82

  """

const large_size = 64 << 20

// Each way that a layout can cover a large file.
const large_layouts: List<Text> = [
  "first u8",
  "values[{large_size}] u8",
  "too_long bytes {large_size + 1}",
  "records[{large_size / 1024}] \{\nname text 1023\nwrong u8 = ~sum\n}",
  "check u8 = sum rest\nrest text {large_size - 1}",
  "reserved bytes {large_size}",
  "values[{large_size}] u8 \{\nlow bits 0..3\nhigh bits 4..7 (zero 0)\n}",
]

// Plays the program's output on `screen`, which is a terminal emulator, until that shows `text`.
fn wait_for(terminal: net.Conn, edit screen: tui.Pane, text: Str) {
  while not screen.frame(0).text().contains(text) {
    output = tasks.limit_waits(30s, () => terminal.next()) catch _ { none }
    _ = screen.push(output else panic("it didn't show {text}, but {screen.frame(0).text()}"))
  }
}

// Opens the file, types `keys` once `first` is shown, and quits once `last` is.
fn run_editor(file: Str, first: Str, keys: Str, last: Str) {
  program = settings.program("PROGRAM") else panic("PROGRAM isn't set")
  options = exec.Start {
    input: :terminal,
    output: :terminal,
    rows: 24,
    columns: 80,
    input_permit: exec.any_input(),
  }

  :started(child) = exec.start("{program} {exec.any_argument(file)} a.layout", options)
    else panic("it didn't start")
  terminal = Exec.stream(child, :input) else panic("it has no terminal")
  var screen = tui.Pane.new(80, 24, 0)
  wait_for(terminal, edit screen, first)
  terminal.add(keys.bytes)
  wait_for(terminal, edit screen, last)
  terminal.add(quit.bytes)

  // Read to the end, since it can't end while the terminal's buffer is full.
  while tasks.limit_waits(30s, () => terminal.next()) is not none {}
  if not exec.wait_for_end(child) is :exited(0) { panic("it didn't end cleanly") }
}

fn edit_a_million_records() {
  var bytes = List<u8>()
  bytes.put_le32(record_count)
  bytes.grow_by(record_count * record_size + 2, 0)
  io.save("etc/a.bin", bytes)
  io.save("a.layout", layout)

  keys = "{to_list}{end}{up}{up}{enter}A{enter}{save}"
  run_editor("etc/a.bin", "1000000", keys, "Saved, with 3 changed offsets")

  last_record = bytes.size - 2 - record_size
  bytes[last_record] = 0x41
  bytes[last_record + record_size - 1] = 0x41
  bytes[bytes.size - 1] = 0x82
  if io.read("etc/a.bin") != bytes { panic("the file is wrong") }
  if io.read_text("a.bin.changes") != expected_list { panic("the list is wrong") }
}

// Every bit has a row, and the last has to be found among over 500 million.
fn set_the_last_of_many_parts() {
  parts = List.filled_by(64, bit => "p{bit} bit {bit} (no 0, yes 1)\n").join("")
  var bytes = List.filled(large_size, u8(0))
  io.save("parts.bin", bytes, durable: false)
  io.save("a.layout", "w[{large_size / 8}] u64 \{\n{parts}}")

  run_editor(
    "parts.bin",
    "w[0].p0",
    "{to_list}{end}{enter}yes{enter}{save}",
    "Saved, with 1 changed offset",
  )

  bytes[large_size - 1] = 0x80
  if io.read("parts.bin") != bytes { panic("the file is wrong") }
}

// One field is the whole file, and it's put back again and again.
fn put_back_a_large_field() {
  var bytes = List.filled(large_size, u8(0x55))
  io.save("field.bin", bytes, durable: false)
  io.save("a.layout", "all bytes {large_size}")

  keys = "{home}11{end}22{put_back}".repeat(12) + "{home}33{save}"
  run_editor("field.bin", "field.bin", keys, "Saved, with 1 changed offset")

  bytes[0] = 0x33
  if io.read("field.bin") != bytes { panic("the file is wrong") }
}

// Half a million right checksums are pasted over, and then a count moves them off and back, which
// changes what each of them covers.
fn mend_many_checksums() {
  var bytes = List.filled(2 * record_count + 2, u8(0))
  io.save("mended.bin", bytes, durable: false)
  io.save("a.layout", "n u8\ngap[n] u8\nr[{record_count}] \{\na u8\ncheck u8 = sum\n}")

  wrong_sums = paste("0001".repeat(record_count / 2))
  keys = "{right}{wrong_sums}{home}01{home}00{end}33{save}y"
  run_editor("mended.bin", "mended.bin", keys, "Saved, with 2 changed offsets")

  // The first checksum covers a byte that the count never changed, so it stays as it was pasted.
  bytes[2] = 0x01
  bytes[bytes.size - 1] = 0x33
  if io.read("mended.bin") != bytes { panic("the file is wrong") }
}

fn choose_among_a_name_for_every_value() {
  choices = List.filled_by(65_536, value => "c{value} {value}").join(", ")
  io.save("choices.bin", [0, 0])
  io.save("a.layout", "code u16 ({choices})")

  run_editor("choices.bin", "c0 (0)", "{enter}c65535{enter}{save}", "Saved, with 2 changed offsets")
  if io.read("choices.bin") != [0xff, 0xff] { panic("the file is wrong") }
}

// The limits in package.stet only apply to the built program, and have to let it follow this link.
fn save_through_a_link() {
  io.save("etc/b.bin", "abc")
  file_details.chmod("etc/b.bin", 0o640)
  file_details.make_symlink("etc/b.bin", "link")
  io.save("a.layout", "first u8")

  run_editor("link", "first", "78{save}", "Saved, with 1 changed offset")

  if io.read("etc/b.bin") != "xbc" { panic("the file is wrong") }
  if file_details.link_target("link") != "etc/b.bin" { panic("the link is wrong") }
  if file_details.metadata("etc/b.bin", false)?.mode != 0o640 { panic("the mode is wrong") }
  if file_details.metadata("link.changes", false)?.mode != 0o600 { panic("the list isn't private") }
  if io.list_names("etc") != ["a.bin", "b.bin"] { panic("a file was left behind") }
}

// Only a real disk and the real limits show that the questions can see what they're about.
fn answer_each_question() {
  io.save("etc/c.bin", "abc")
  file_details.chmod("etc/c.bin", 0o4755)
  file_details.make_hard_link("etc/c.bin", "other")
  file_details.make_symlink("etc/c.bin", "c")
  io.save("c.changes", "old")
  io.save("a.layout", "first u8")

  run_editor("c", "first", "78{save}yyy", "Saved, with 1 changed offset")
  if io.read("c") != "xbc" or io.read("other") != "abc" { panic("a file is wrong") }
  if file_details.metadata("c", true)?.mode != 0o755 { panic("the mode is wrong") }

  // The next run asks only about the list, and its second save asks nothing.
  run_editor("c", "first", "79{save}y{undo}{save}", "Saved, with 0 changed offsets")
}

// Unless it's told not to, term_ui passes on a paste of over 16 MB in pieces.
fn refuse_a_large_paste_whole() {
  io.save("large.bin", List.filled(large_size, u8(0)), durable: false)
  io.save("a.layout", "first u8")

  keys = tab + paste("\r" + "x".repeat(17 << 20)) + save
  run_editor("large.bin", "large.bin", keys, "nothing to save")
}

// Holding a key down mustn't leave the editor a minute behind.
fn move_through_a_large_file(layout_text: Str) {
  io.save("large.bin", List.filled(large_size, u8(0)), durable: false)
  io.save("a.layout", layout_text)

  start = Clock.monotonic()
  run_editor("large.bin", "large.bin", right.repeat(500), "At 0x01f4")
  took = Clock.monotonic() - start
  if took > 15s {
    panic("500 moves took {took} with this layout: {layout_text}")
  }
}

fn main() {
  io.make_folders("etc")
  edit_a_million_records()
  save_through_a_link()
  answer_each_question()
  refuse_a_large_paste_whole()
  set_the_last_of_many_parts()
  put_back_a_large_field()
  mend_many_checksums()
  choose_among_a_name_for_every_value()
  for layout_text in large_layouts { move_through_a_large_file(layout_text) }
}
