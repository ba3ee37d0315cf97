// These tests press Ctrl-R, in the view.
import io
import random
import system { FakeDisk }
import ./app { Pane }
import ./document { Refusal }
import ./model { Edited, Sample, Value }
import ./editor { Editor }
import ./helpers { settings_bytes, settings_layout }
import /test/keystrokes { down, escape, go_to, home, put_back, quit, redo, save, to_list, undo }

with Fs, Disk, FileInfo, FileControl = FakeDisk.new()

test "an earlier edit is put back, as one step, and the later one stays" {
  var editor = Editor.on_disk(settings_bytes, settings_layout)
  _ = editor.set("steps[0]", "11")
  _ = editor.set("steps[1]", "25")
  expect editor.put_back("steps[0]") == "Put back steps[0]."
  after: List<u8> = [0x41, 0x00, 0x7a, 0xff, 0x02, 0x0a, 0x19, 0x06, 0xe5, 0x99]
  expect editor.bytes_after("") == after
  expect editor.bytes_after(undo) == [0x41, 0x00, 0x7a, 0xff, 0x02, 0x0b, 0x19, 0x06, 0xe6, 0x99]
  expect editor.bytes_after(redo) == after and io.read("a.bin") == settings_bytes

  expect editor.status_after(save).starts_with("Saved") and io.read("a.bin") == after
  expect io.read_text("a.bin.changes") == "# offset old new\n0x00000006 14 19\n0x00000008 e0 e5\n"
}

test "a text comes back with what followed its zero, and the cursor stays in the grid" {
  (keys, pane): (Str, Pane) = each(("\t", :hex), ("\t\t", :text))
  var editor = Editor.on_disk(settings_bytes, settings_layout)
  expect editor.set("name", "Bo") == [0x42, 0x6f, 0x00, 0x00, 0x02, 0x0a, 0x14, 0x06, 0xd7, 0x99]
  expect editor.status_after("{keys}{go_to}2\r{put_back}") == "Put back name."
  expect editor.bytes_after("") == settings_bytes and not editor.press("").contains("unsaved")
  expect editor.screen.app.cursor == 2 and editor.screen.app.pane == pane
  expect editor.cursor_after(undo) == 0
}

test "a part comes back from the opened file after a save, and stays selected" {
  var editor = Editor.on_disk(settings_bytes, settings_layout)
  saved = editor.set("mode.band", "uhf")
  expect saved == [0x41, 0x00, 0x7a, 0xff, 0x02, 0x0a, 0x14, 0x05, 0xdf, 0x99]
  expect editor.status_after(save).starts_with("Saved")

  expect editor.status_after(put_back) == "Put back mode.band."
  expect editor.panel_after("")[..2] == ["mode.band", "air (2)"]
  expect editor.highlighted().starts_with("mode.band ") and io.read("a.bin") == saved

  expect editor.status_after(save).starts_with("Saved")
  expect io.read("a.bin") == settings_bytes
    and io.read_text("a.bin.changes") == "# offset old new\n"
}

test "a value that's as it was opened leaves what can be undone and redone" {
  var editor = Editor.on_disk(settings_bytes, settings_layout)
  edited = editor.set("steps[0]", "11")
  _ = editor.press(undo)
  expect editor.put_back("steps[0]") == "steps[0] is as it was opened."
  expect editor.status_after(undo) == "There's nothing to undo."
  expect editor.bytes_after(redo) == edited and edited[5] == 11
}

test "putting a value back drops what could have been redone" {
  var editor = Editor.on_disk(settings_bytes, settings_layout)
  _ = editor.set("steps[0]", "11")
  _ = editor.set("steps[1]", "25")
  _ = editor.press(undo)
  expect editor.put_back("steps[0]") == "Put back steps[0]."
  expect editor.status_after(redo) == "There's nothing to redo."
}

test "a field that a count has moved gets what was at its new place" {
  var editor = Editor.on_disk(settings_bytes, settings_layout)
  _ = editor.set("n", "1")
  expect editor.set("mode", "0") == [0x41, 0x00, 0x7a, 0xff, 0x01, 0x0a, 0x00, 0xc5, 0xe0, 0x99]
  expect editor.put_back("mode") == "Put back mode." and editor.panel_after("")[1] == "20"
  expect editor.bytes_after("") == [0x41, 0x00, 0x7a, 0xff, 0x01, 0x0a, 0x14, 0xd9, 0xe0, 0x99]
  expect editor.put_back("n") == "Put back n." and editor.bytes_after("") == settings_bytes
}

test "it's refused where there's no field, or one that runs past the end" {
  var editor = Editor.on_disk(settings_bytes, settings_layout)
  expect editor.status_after("{go_to}9\r00{put_back}") == "There's no field here."
  expect editor.bytes_after("")[9] == 0

  before = editor.set("n", "4")
  expect editor.put_back("check") == "check runs past the end, so it can't be set."
  expect editor.bytes_after("") == before
}

test "it does nothing at a prompt, and is a no at a question" {
  var editor = Editor.on_disk(settings_bytes, settings_layout)
  edited = editor.set("steps[0]", "11")
  shown = editor.press("\r3")
  expect shown.contains("steps[0] = 3") and editor.press(put_back) == shown
  expect editor.bytes_after(escape) == edited

  expect editor.status_after(quit) == "Quit without saving? (y/n)"
  expect editor.bytes_after(put_back) == edited and not editor.session.has_quit()
  expect editor.screen.app.question is none
}

test "it leaves a prompt's refusal on the screen" {
  var editor = Editor.on_disk(settings_bytes, settings_layout)
  _ = editor.set("steps[0]", "11")
  shown = editor.press(each("\r300\r", "{go_to}300\r"))
  expect editor.screen.app.notice is some(:error(_)) and editor.press(put_back) == shown
}

test "a part goes by its own bits, and the grid by the whole number" {
  var editor = Editor.on_disk(settings_bytes, settings_layout)
  _ = editor.set("mode", "0xf1")
  expect editor.put_back("mode.band") == "Put back mode.band." and editor.bytes_after("")[7] == 0xf2
  expect editor.status_after(put_back) == "mode.band is as it was opened."
  expect editor.bytes_after("")[7] == 0xf2
  expect editor.status_after("\t{put_back}") == "Put back mode."
    and editor.bytes_after("") == settings_bytes
}

test "it drops a lone hex digit, and lets the last byte be typed again" {
  var editor = Editor("ab", "key bytes 2")
  expect editor.bytes_after("004{put_back}") == "ab"
  expect editor.bytes_after("31{put_back}") == "ab" and editor.bytes_after("32") == "a2"
}

test "any row of any layout, after any typing, is put back as a plain model says" (seed: u64) {
  var rng = random.new(seed)
  sample = Sample(edit rng)
  var editor = Editor(sample.opened, sample.layout_text()), edited = Edited { data: sample.opened }
  for _ in 0..min(sample.opened.size, 8) {
    (at, bytes) = (rng.below(min(sample.opened.size, 16)), model.random_bytes(edit rng, 1))
    if sample.write(edited, at, bytes) is :edited(next) { edited = next }
    expect editor.bytes_after("{go_to}{at}\r{bytes[0].hex(2)}") == sample.shown(edited)
  }

  _ = editor.press(to_list)
  for _ in 0..12 {
    values = sample.read(edited.data).values
    if values.is_empty() { return }

    row = rng.below(min(values.size, 16))
    _ = editor.press("{home}{down.repeat(row)}")
    edited = try_put_back(edit editor, sample, edited, values[row])
    expect editor.screen.app.selected == row and editor.screen.app.cursor == values[row].start
  }
}

// Presses Ctrl-R on this value, which is selected, and returns what that makes of the file.
fn try_put_back(edit editor: Editor, sample: Sample, edited: Edited, value: Value) -> Edited {
  before = sample.shown(edited)
  outcome = sample.set(edited, value, value.put_back(before, sample.opened))

  status = editor.status_after(put_back)
  if outcome is :no_edit {
    expect status == "{value.name} is as it was opened." and editor.bytes_after("") == before
    return edited
  }

  :edited(next) = outcome else {
    expect status == Refusal.checksum.message and editor.bytes_after("") == before
    return edited
  }

  after = sample.shown(next)
  expect status == "Put back {value.name}." and editor.bytes_after("") == after

  // These go to a byte, so they're tried on a copy, to leave the row selected.
  var document = copy editor.screen.app.document
  expect document.undo() == value.start and document.current.bytes == before
  expect document.redo() == value.start and document.current.bytes == after
  next
}
