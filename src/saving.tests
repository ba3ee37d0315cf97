// These tests press Ctrl-S and answer its questions, on a fake disk.
import file_details
import io
import system { FakeDisk }
import ./editor { Editor }
import ./helpers { details, listed_changes }
import /test/keystrokes { escape, home, put_back, quit, redo, right, save, undo }

fn disk_with_files() -> FakeDisk {
  var disk = FakeDisk.new()
  for name in ["a.bin", "x/a.bin", "y/a.bin"] { disk.write_file(name, "abcd") }
  disk
}

with Fs, Disk, FileInfo, FileControl = disk_with_files()

const list: Path = "a.bin.changes"

const list_question = "Save anyway? (y/n) The list in a.bin.changes will be replaced."

test "a save asks before it replaces an earlier run's list" {
  var earlier = Editor.open("a.bin")
  expect earlier.status_after("00{save}").starts_with("Saved")

  var editor = Editor.open("a.bin")
  expect editor.status_after("{right}11{save}") == list_question
  expect editor.bytes_after("n") == "\x00\x11cd"
  expect io.read("a.bin") == "\x00bcd" and listed_changes() == ["0x00000000 61 00"]

  expect editor.status_after("{save}y").starts_with("Saved")
  expect io.read("a.bin") == "\x00\x11cd" and listed_changes() == ["0x00000001 62 11"]

  expect editor.status_after("22{save}").starts_with("Saved")
  expect listed_changes() == ["0x00000001 62 11", "0x00000002 63 22"]
}

test "two editors that share a list each ask before replacing the other's" {
  var first = Editor.open("x/a.bin"), second = Editor.open("y/a.bin")
  expect first.bytes_after("00")[0] == 0 and second.bytes_after("ff")[0] == 0xff
  expect first.status_after(save).starts_with("Saved")
  expect second.status_after(save) == list_question
  expect second.status_after("y").starts_with("Saved") and io.read("y/a.bin")[0] == 0xff
  expect first.status_after("11{save}") == list_question
  expect listed_changes() == ["0x00000000 61 ff"]
}

test "a list with only its heading is asked about" {
  io.save(list, "# offset old new\n")
  var editor = Editor.open("a.bin")
  expect editor.status_after("00{save}") == list_question
}

test "the last yes doesn't look at the list again" {
  var editor = Editor.open("a.bin", "a u64")
  expect editor.status_after("00{save}") == flag_question
  io.save(list, "written while the question was waiting")
  expect editor.status_after("y").starts_with("Saved") and listed_changes() == ["0x00000000 61 00"]
}

type Which = Int where 0 <= it < 2

// A save makes fewer changes to the disk than the largest of these, so some saves succeed.
type FailingChange = Int where 0 <= it < 20

// What can happen to the list that two editors share.
type ListEvent =
  | edit_and_save(Which, agrees: Bool, FailingChange?)
  | reopen(Which)
  | overwrite(Text)
  | append_to
  | remove

fn list_text() -> Text {
  if io.exists(list) { io.read_text(list) } else { "" }
}

test "a save asks exactly when the list holds what this run didn't last write there" (
  events: List<ListEvent>,
) {
  files: List<Path> = ["x/a.bin", "y/a.bin"]
  var editors = files.map(file => Editor.open(file))
  var last_written: List<Text> = ["", ""]
  for index, event in events.first_items(12) {
    before = list_text()
    match event {
      :edit_and_save(which, agrees, failing_change) => {
        Fs.failing_changes = if failing_change is some(change) { [change] } else { [] }
        asks = editors[which].status_after("{home}{index.hex(2)}{save}") == list_question
        if asks {
          _ = editors[which].press(if agrees { "y" } else { "n" })
        }

        Fs.failing_changes = []

        expect asks == (before != "" and before != last_written[which])
        if asks and not agrees {
          expect list_text() == before
        } else if failing_change is none {
          expect list_text().ends_with(" {index.hex(2)}\n")
        }

        // Each save has a byte of its own, so one that wrote the list has changed it.
        if list_text() != before { last_written[which] = list_text() }
      }
      :reopen(which) => (editors[which], last_written[which]) = (Editor.open(files[which]), "")
      :overwrite(text) => io.save(list, text)
      :append_to => io.save(list, "{before}# my note\n")
      :remove => io.remove(list)
    }
  }
}

test "a save asks if it can't tell what's in the list's place" {
  var editor = Editor.open("a.bin")
  expect editor.status_after("00{save}").starts_with("Saved")
  match each("unreadable", "denied", "folder", "pipe") {
    "unreadable" => file_details.chmod(list, 0o200)
    "denied" => Fs.denied = ["a.bin.changes"]
    kind => {
      io.remove(list)
      if kind == "folder" { io.make_folders(list) } else { file_details.make_pipe(list, 0o600) }
    }
  }

  expect editor.status_after("11{save}") == list_question
}

test "a list that's sent to a device replaces nothing" {
  var editor = Editor.open("a.bin", list: "/dev/null")
  expect editor.status_after("00{save}").starts_with("Saved")
}

type FolderSize = Int where 1 <= it <= 200

test "the question names the list, however long its path is" (size: FolderSize) {
  path: Path = "./{"d".repeat(size)}/a.bin.changes"
  Fs.write_file("{"d".repeat(size)}/a.bin.changes", "old")
  var editor = Editor.open("a.bin", list: path)
  shown = editor.press("00{save}").words().list().join("")
  expect shown.contains("(y/n)") and shown.contains("{path.display()}willbereplaced")
}

const flag_question = "Save anyway? (y/n) The layout runs past the end at a."
const set_id_question = "Save anyway? (y/n) The file's set-id bit will be cleared."
const links_question = "Save anyway? (y/n) The file's other hard links will keep the old bytes."

test "a save asks about the flagged field, the set-id bit, the hard links and the list" {
  file_details.chmod("a.bin", 0o4755)
  file_details.make_hard_link("a.bin", "b.bin")
  io.save(list, "old")
  var editor = Editor.open("a.bin", "a u64")
  expect editor.status_after("00{save}") == flag_question
  expect editor.status_after("y") == set_id_question
  expect editor.status_after("y") == links_question
  expect editor.status_after("y") == list_question
  expect editor.bytes_after("n") == "\x00bcd"
  expect io.read("a.bin") == "abcd" and details("a.bin").mode == 0o4755
  expect io.is_same_file("a.bin", "b.bin") and io.read(list) == "old"

  expect editor.status_after("{save}yyyy").starts_with("Saved")
  expect io.read("a.bin") == "\x00bcd" and details("a.bin").mode == 0o755
  expect io.read("b.bin") == "abcd" and listed_changes() == ["0x00000000 61 00"]

  expect editor.status_after("11{save}") == flag_question
  expect editor.status_after("y").starts_with("Saved")
}

// What a save may have to ask about.
data Setup { is_flagged: Bool, set_id: SetIdBits, other_links: LinkCount, has_old_list: Bool }

// The bits for set-user-id and set-group-id.
type SetIdBits = Int where 0 <= it < 4
type LinkCount = Int where 0 <= it < 3

// Opens the file and edits it, and only then sets up the disk.
fn Setup.edited(self, file: Path) -> Editor {
  var editor = Editor.open(file, if @is_flagged { "a u64" } else { "a u8" })
  _ = editor.press("00")
  file_details.chmod("a.bin", 0o2000 * @set_id + 0o755)
  for link in 0..@other_links { file_details.make_hard_link("a.bin", "./other{link}") }
  if @has_old_list { io.save(list, "old") }
  editor
}

test "a save asks about just what it goes on to do, in order" (setup: Setup, is_by_symlink: Bool) {
  file_details.make_symlink("a.bin", "link")
  var editor = setup.edited(if is_by_symlink { "link" } else { "a.bin" })
  before = details("a.bin")
  var asked = List<Text>(), status = editor.status_after(save)
  while status.contains("(y/n)") and asked.size < 5 {
    asked.push(status)
    status = editor.status_after(if asked.size % 2 == 0 { "y" } else { "Y" })
  }

  expect status.starts_with("Saved") and io.read("a.bin") == "\x00bcd"

  var expected = List<Text>()
  if setup.is_flagged { expected.push(flag_question) }
  if details("a.bin").mode != before.mode { expected.push(set_id_question) }
  if details("a.bin").links != before.links { expected.push(links_question) }
  if setup.has_old_list { expected.push(list_question) }
  expect asked == expected
}

const other_keys = ["n", "N", "0", "\r", "\t", escape, save, quit, undo, redo, put_back, "\x1by"]

test "any answer but yes, to any question, writes nothing and keeps the edits" (
  setup: Setup,
  yeses: u8,
  key: u8,
) {
  questions = [setup.is_flagged, setup.set_id > 0, setup.other_links > 0, setup.has_old_list].count(
    is_asked => is_asked
  )
  if questions == 0 { return }

  var editor = setup.edited("a.bin")
  changes_before = Fs.changes_tried
  first = editor.status_after(save)
  expect editor.status_after("y".repeat(yeses % questions)).contains("(y/n)")
  expect not editor.status_after(other_keys[key % other_keys.size]).contains("(y/n)")

  // A late yes answers nothing, and the next save starts again.
  expect editor.bytes_after("y") == "\x00bcd" and editor.status_after(save) == first
  expect Fs.changes_tried == changes_before and not editor.session.has_quit()
}

test "a save with nothing to write asks nothing" {
  setup = Setup { is_flagged: true, set_id: 3, other_links: 1, has_old_list: true }
  var editor = setup.edited("a.bin")
  expect editor.status_after("{undo}{save}") == "There's nothing to save."
}

test "a save is refused if the file's mode and links can't be looked up" {
  var editor = Editor.open("a.bin")
  file_details.chmod("a.bin", 0o4755)
  Fs.failing_calls = [0]
  expect editor.status_after("00{save}").starts_with("The save failed")
  expect details("a.bin").mode == 0o4755 and editor.status_after(save) == set_id_question
}

test "Ctrl-S at a prompt saves nothing, and leaves the prompt open" {
  var editor = Editor.on_disk([1, 2], "a u8; b u8")
  expect editor.status_after("05\r7{save}") == "Not saved: press Enter or Esc first."
  expect editor.press("").contains("b = 7") and io.read("a.bin") == [1, 2]
  expect editor.status_after("\r{save}").starts_with("Saved") and io.read("a.bin") == [5, 7]
}
