// Types into the built program, PROGRAM, on a terminal of its own, and checks what it saves.
import exec
import io
import net
import settings
import tasks
import extra/tui

const record_count = 1_000_000
const record_size = 16
const layout = """
  count u32
  records[count] \{
    name text 15
    check u8 = sum
  }
  total u16 big = sum records
  """

const expected_list = """
  # offset old new
  0x00f423f4 00 41
  0x00f42403 00 41
  0x00f42405 00 82

  """

// Plays the program's output on `screen`, which is a terminal emulator, until that shows `text`.
fn wait_for(terminal: net.Conn, edit screen: tui.Pane, text: Str) {
  while not screen.frame(0).text().contains(text) {
    output = tasks.limit_waits(30s, () => terminal.next()) catch _ { none }
    _ = screen.push(output else panic("it didn't show {text}, but {screen.frame(0).text()}"))
  }
}

fn rename_last_record() {
  program = settings.program("PROGRAM") else panic("PROGRAM isn't set")
  options = exec.Start {
    input: :terminal,
    output: :terminal,
    rows: 24,
    columns: 80,
    input_permit: exec.any_input(),
  }

  :started(child) =
    exec.start("{program} etc/a.bin a.layout", options) else panic("it didn't start")
  terminal = Exec.stream(child, :input) else panic("it has no terminal")
  var screen = tui.Pane.new(80, 24, 0)
  wait_for(terminal, edit screen, "1000000")

  // Tab twice, End, Up twice, Enter, A, Enter and Ctrl-S.
  terminal.add("\t\t\x1b[F\x1b[A\x1b[A\rA\r\x13".bytes)
  wait_for(terminal, edit screen, "Saved, with 3 changed offsets")
  terminal.add("\x11".bytes)

  // Read to the end, since it can't end while the terminal's buffer is full.
  while tasks.limit_waits(30s, () => terminal.next()) is not none {}
  if not exec.wait_for_end(child) is :exited(0) { panic("it didn't end cleanly") }
}

fn main() {
  var bytes = List<u8>()
  bytes.put_le32(record_count)
  bytes.grow_by(record_count * record_size + 2, 0)
  io.make_folders("etc")
  io.save("etc/a.bin", bytes)
  io.save("a.layout", layout)

  rename_last_record()

  last_record = bytes.size - 2 - record_size
  bytes[last_record] = 0x41
  bytes[last_record + record_size - 1] = 0x41
  bytes[bytes.size - 1] = 0x82
  if io.read("etc/a.bin") != bytes { panic("the file is wrong") }
  if io.read_text("a.bin.changes") != expected_list { panic("the list is wrong") }
}
