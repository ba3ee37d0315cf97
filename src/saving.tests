// These tests press Ctrl-S and answer its questions, on a fake disk.
import io
import system { FakeDisk }
import ./editor { Editor, right, save }

fn disk_with_files() -> FakeDisk {
  var disk = FakeDisk.new()
  for name in ["a.bin", "x/a.bin", "y/a.bin"] { disk.write_file(name, "abcd") }
  disk
}

with Fs, Disk, FileInfo, FileControl = disk_with_files()

const list: Path = "a.bin.changes"

const list_question = "Save anyway? (y/n) The list in a.bin.changes will be replaced."

fn listed_changes() -> List<Text> { io.read_text(list).lines()[1..].map(line => "{line}") }

test "a save asks before it replaces an earlier run's list" {
  var earlier = Editor.open("a.bin")
  expect earlier.status_after("00{save}").starts_with("Saved")

  var editor = Editor.open("a.bin")
  expect editor.status_after("{right}11{save}") == list_question
  expect editor.bytes_after("n") == "\x00\x11cd"
  expect io.read("a.bin") == "\x00bcd" and listed_changes() == ["0x00000000 61 00"]

  expect editor.status_after("{save}y").starts_with("Saved")
  expect io.read("a.bin") == "\x00\x11cd" and listed_changes() == ["0x00000001 62 11"]

  expect editor.status_after("22{save}").starts_with("Saved")
  expect listed_changes() == ["0x00000001 62 11", "0x00000002 63 22"]
}

test "two editors that share a list each ask before replacing the other's" {
  var first = Editor.open("x/a.bin"), second = Editor.open("y/a.bin")
  expect first.bytes_after("00")[0] == 0 and second.bytes_after("ff")[0] == 0xff
  expect first.status_after(save).starts_with("Saved")
  expect second.status_after(save) == list_question
  expect second.status_after("y").starts_with("Saved") and io.read("y/a.bin")[0] == 0xff
  expect first.status_after("11{save}") == list_question
  expect listed_changes() == ["0x00000000 61 ff"]
}
