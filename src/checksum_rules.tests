// These tests flag, set and mend checksums, and move them on and off the user's data, in the view.
import codec
import io
import random { Rng }
import system { FakeDisk }
import ./app { App }
import ./document { Document, Refusal }
import ./model { Edited, Number, Sample, Value }
import ./editor { Editor }
import ./helpers { layout_of, settings_bytes, settings_layout }
import /test/keystrokes { end, go_to, home, left, paste, put_back, right, save, tab, undo }

with Fs, Disk, FileInfo, FileControl = FakeDisk.new()

const counted = "n u8; steps[n] u8; check u8 = sum steps"

test "a wrong checksum is flagged, and Enter offers the right value" {
  var editor = Editor([1, 2, 9], "a[2] u8; check u8 = sum")
  expect editor.press("").contains("The checksum in check is wrong.")
  expect editor.panel_after(end).has("Should be 3") and editor.panel_after("").has("check ! 9")
  expect editor.bytes_after("") == [1, 2, 9]
  expect editor.bytes_after("\r\r") == [1, 2, 3] and not editor.press("").contains("wrong")
}

test "a checksum that a count moves onto data is saved there without a question" {
  var editor = Editor.on_disk([3, 10, 20, 30, 63], "n u8; a[n] u8; check u8 = sum")
  expect editor.status_after("01{save}").starts_with("Saved")
  expect io.read("a.bin") == [1, 10, 11, 30, 63]
}

test "a checksum that was wrong on opening is wrong again once its bytes are typed back" {
  var editor = Editor.on_disk([1, 9], "a u8; check u8 = sum")
  expect editor.status_after("02{save}").starts_with("Saved") and io.read("a.bin") == [2, 2]
  expect editor.status_after("{home}01{save}").ends_with("The checksum in check is wrong.")
  expect editor.status_after("y").starts_with("Saved") and io.read("a.bin") == [1, 9]
}

test "a checksum isn't put back while it covers a change" {
  var editor = Editor.on_disk(settings_bytes, settings_layout)
  edited = editor.set("steps[0]", "11")
  expect editor.put_back("check")
    == "That checksum follows the bytes that you changed, so it can't be set."
  expect editor.bytes_after("") == edited

  // These two changes cancel out.
  expect editor.set("steps[1]", "19")[8] == 0xe0
  expect editor.put_back("check") == "check is as it was opened."
}

test "a checksum that was corrected goes back to wrong" {
  var editor = Editor([1, 2, 9], "a[2] u8; check u8 = sum")
  expect editor.bytes_after("{go_to}2\r\r\r") == [1, 2, 3]
  expect editor.status_after(put_back) == "Put back check." and editor.bytes_after("") == [1, 2, 9]
  expect editor.panel_after("").has("check ! 9")
}

test "a checksum that was repaired stays repaired" {
  var editor = Editor([0x02, 0x0a, 0x14, 0x63], "n u8; steps[n] u8; check u8 = sum steps")
  expect editor.bytes_after("{go_to}3\r\r\r") == [0x02, 0x0a, 0x14, 0x1e]
  expect editor.set("steps[0]", "5") == [0x02, 0x05, 0x14, 0x19]
  expect editor.bytes_after(put_back) == [0x02, 0x0a, 0x14, 0x1e]
}

const pasted: List<u8> = [0x41, 0x00, 0x7a, 0xff, 0x02, 0x0b, 0x14, 0x06, 0xe1, 0x99]

test "a checksum that was pasted with a value is right when that's put back or typed back" {
  var editor = Editor.on_disk(settings_bytes, settings_layout)
  expect editor.bytes_after("{go_to}5\r{paste("0b 14 06 e1")}") == pasted
  expect editor.bytes_after("{go_to}5\r{put_back}") == settings_bytes
    and editor.screen.app.warning() is none
  expect editor.bytes_after(undo) == pasted
  expect editor.bytes_after("{go_to}5\r0a") == settings_bytes
}

test "a paste that takes back a change is refused if it would leave the checksum wrong" {
  var editor = Editor.on_disk(settings_bytes, settings_layout)
  expect editor.bytes_after("{go_to}5\r0b") == pasted
  expect editor.status_after("{go_to}5\r{paste("0a 14 06 e1")}") == Refusal.checksum.message
  expect editor.bytes_after("") == pasted
  expect editor.bytes_after("{go_to}5\r{paste("0a 14 06 e0")}") == settings_bytes
}

test "a checksum is right over data that was set while it was away, and the data comes back" {
  var editor = Editor.on_disk(settings_bytes, settings_layout)
  _ = editor.set("n", "3")
  _ = editor.set("mode", "0")
  _ = editor.set("steps[0]", "11")
  expect editor.put_back("n") == "Put back n." and editor.bytes_after("") == pasted
  expect editor.put_back("steps[0]") == "Put back steps[0]."
    and editor.bytes_after("") == settings_bytes
  expect editor.screen.app.warning() is none
  expect editor.set("n", "3") == [0x41, 0x00, 0x7a, 0xff, 0x03, 0x0a, 0x14, 0x06, 0x00, 0xe1]
}

test "a wrong value over a right checksum lasts until a byte that it covers changes" {
  var editor = Editor.on_disk(settings_bytes, settings_layout)
  spoil = "{go_to}8\r" + each("55", "\r0x55\r", paste("55"))
  expect editor.bytes_after("{spoil}{go_to}9\r00")[8..] == [0x55, 0x00]
  expect editor.bytes_after("{go_to}5\r0b{go_to}5\r0a")[..9] == settings_bytes[..9]
  expect editor.bytes_after("{go_to}9\r99") == settings_bytes
  expect editor.bytes_after(spoil)[8] == 0x55
}

test "checksums that cover one another are all right again" {
  var editor = Editor([1, 1, 1, 1], "a u8; b u8 = sum a; c u8 = sum b; d u8 = sum c")
  expect editor.bytes_after(paste("02 02 02 02")) == [2, 2, 2, 2]
  expect editor.bytes_after("{home}{put_back}") == [1, 1, 1, 1]
}

test "a byte that's typed over a checksum that shows it already is there when that moves off" {
  opened: List<u8> = [0x02, 0x0a, 0x14, 0x1e, 0x00]
  typed: List<u8> = [0x02, 0x05, 0x0a, 0x0f, 0x00]
  var editor = Editor(opened, counted)
  expect editor.bytes_after("{right}050a0f") == typed
  expect editor.set("n", "3") == [0x03, 0x05, 0x0a, 0x0f, 0x1e]
  for earlier in [typed, typed, [0x02, 0x05, 0x14, 0x19, 0x00], opened] {
    expect editor.bytes_after(undo) == earlier
  }
}

test "a paste of what's shown is an edit only where a checksum hides other data" {
  var editor = Editor([0x02, 0x0a, 0x14, 0x1e, 0x00], counted)
  _ = editor.press("{right}{paste("0a 14 1e")}")
  expect editor.status_after(undo) == "There's nothing to undo."

  _ = editor.press("{home}{right}05{paste("14 19")}{left}{left}{paste("14 19")}")
  expect editor.set("n", "3") == [0x03, 0x05, 0x14, 0x19, 0x32]
  expect editor.bytes_after(undo.repeat(3)) == [0x02, 0x0a, 0x14, 0x1e, 0x00]
}

// Presses Enter twice on a checksum, to take the value that it offers, and returns the file's
// bytes.
fn Editor.accept(edit self, name: Str) -> List<u8> {
  @select(name)
  @bytes_after("\r\r")
}

test "the data under an accepted checksum comes back, even after a save, and so does its value" {
  var editor = Editor.on_disk([0x02, 0x0a, 0x14, 0x1e], counted)
  _ = editor.set("n", "1")
  expect editor.accept("check") == [0x01, 0x0a, 0x0a, 0x1e]
  expect editor.status_after(save).starts_with("Saved")

  expect editor.put_back("n") == "Put back n."
    and editor.bytes_after("") == [0x02, 0x0a, 0x14, 0x1e]
  expect editor.status_after(save).starts_with("Saved")
  expect io.read_text("a.bin.changes") == "# offset old new\n"

  expect editor.set("n", "1") == [0x01, 0x0a, 0x0a, 0x1e]
  expect editor.screen.app.warning() is none
}

test "a byte that's typed over a checksum is data, and stays put" {
  var editor = Editor([0x02, 0x0a, 0x14, 0x1e], counted)
  _ = editor.set("n", "1")
  if each(false, true) { _ = editor.accept("check") }
  editor.select("check")
  expect editor.bytes_after("{tab}0a{home}{put_back}") == [0x02, 0x0a, 0x0a, 0x14]
}

test "the data under a checksum that was put back comes back" {
  var editor = Editor([0x02, 0x0a, 0x14, 0x1e, 0x00], counted)
  editor.select("check")
  expect editor.bytes_after("{tab}07{left}{put_back}") == [0x02, 0x0a, 0x14, 0x1e, 0x00]
  expect editor.set("n", "3") == [0x03, 0x0a, 0x14, 0x07, 0x25]
}

test "a checksum's value doesn't come back over other bytes, or if it covers a change" {
  var editor = Editor([0x02, 0x0a, 0x14, 0x1e], counted)
  _ = editor.set("n", "1")
  _ = editor.accept("check")
  _ = editor.set("n", "2")
  (name, expected): (Str, List<u8>) =
    each(("steps[1]", [0x01, 0x0a, 0x07, 0x1e]), ("steps[0]", [0x01, 0x07, 0x07, 0x1e]))
  _ = editor.set(name, "7")
  expect editor.set("n", "1") == expected
}

test "typing over half of a checksum's value keeps the rest only if the checksum is there" {
  var editor = Editor([2, 1, 2, 3, 0], "n u8; steps[n] u8; check u16 = sum steps")
  _ = editor.set("n", "1")
  expect editor.accept("check") == [1, 1, 1, 0, 0]
  expect editor.bytes_after("{tab}09") == [1, 1, 9, 0, 0]

  _ = editor.press(undo)
  _ = editor.set("n", "2")
  editor.select("steps[1]")
  _ = editor.press("{tab}09")
  expect editor.set("n", "1") == [1, 1, 9, 3, 0]
}

test "a checksum's value isn't given to another that moves to its place" {
  var editor = Editor([0, 1, 1, 2, 9, 0, 0], `n u8; gap[n] u8; r[2] {; a u8; c u8 = sum; }`)
  expect editor.accept("r[1].c") == [0, 1, 1, 2, 2, 0, 0]
  expect editor.set("n", "2") == [2, 1, 1, 2, 9, 0, 0]
}

test "a checksum keeps its value while its range runs past the end" {
  var editor = Editor([0, 9, 9, 1, 5], "n u8; gap[n] u8; check u8 = sum a; m u8; a[m] u8")
  expect editor.set("check", "7") == [0, 7, 9, 1, 5]
  expect editor.set("m", "1") == [0, 7, 1, 1, 5]
  expect editor.set("m", "9") == [0, 7, 9, 1, 5]
  expect editor.set("n", "1") == [1, 9, 9, 1, 5]
}

test "a checksum that has moved to the place of one that was right keeps its own rules" {
  var editor = Editor([0, 1, 1, 2, 2, 0, 0], `n u8; gap[n] u8; r[2] {; a u8; c u8 = sum; }`)
  expect editor.bytes_after("02{right}{right}{paste("05 05")}") == [2, 1, 1, 5, 5, 0, 0]
  expect editor.bytes_after("{left}{left}{put_back}") == [2, 1, 1, 2, 5, 0, 0]
}

type Action = paste(at: Size, List<u8>) | enter(Value, Number, Int) | put_back(Value)

// Mostly it moves a checksum, writes on one, or takes back a change.
fn random_action(edit rng: Rng, sample: Sample, shown: [u8]) -> Action {
  reading = sample.read(shown)
  values = reading.values.filter(value => value.part is none)
  checksums = values.filter(value => value.checksum is not none)
  changed = values.filter(value => {
    shown[value.start..value.end] != sample.opened[value.start..value.end]
  })

  match rng.below(8) {
    0 | 1
      if rng.choice(sample.moves(shown)) is some((value, count)) and value.number is some(number) =>
        :enter(value, number, count)
    2 | 3 if rng.choice(checksums) is some(value) and value.checksum is some(number) =>
      :enter(value, number, rng.below(3))
    4 | 5 if rng.choice(changed) is some(value) => :put_back(value)
    else => {
      near = if rng.choice(checksums) is some(value) { value.start } else { rng.below(shown.size) }
      start = (near + rng.below(5) - 3).clamp(0, shown.size - 1)
      sources = [shown, sample.opened, model.random_bytes(edit rng, shown.size)]
      size = min(1 + rng.below(4), shown.size - start)
      :paste(start, List.filled_by(size, index => sources[rng.below(3)][start + index]))
    }
  }
}

// Returns false if it's refused.
fn App.act(edit self, action: Action) -> Bool {
  @notice = none
  match action {
    :paste(start, bytes) => {
      @move_to(start)
      @restart_typing()
      @type_in_pane(:paste(codec.hex(bytes)))
    }
    :enter(value, _, entered) => {
      @move_to(value.start)
      @ask_for_value()
      if edit @prompt is some(prompt) { prompt.text = "{entered}" }
      @submit_prompt()
    }
    :put_back(value) => {
      @move_to(value.start)
      @put_back()
    }
  }

  @notice is not some(:error(_))
}

// Returns where it writes, what, and whether that's data.
fn Action.written(self, opened: [u8]) -> (Size, List<u8>, Bool) {
  match self {
    :paste(start, bytes) => (start, bytes, true)
    :enter(value, number, entered) =>
      (value.start, number.bytes_of(entered), value.checksum is none)
    :put_back(value) => (value.start, opened[value.start..value.end], value.checksum is none)
  }
}

fn App.of(sample: Sample) -> App {
  App("a.bin", "a.bin", "a.changes", Document(sample.opened, layout_of(sample.layout_text())))
}

test "a byte that's in no checksum is the last one that was given as data" (seed: u64) {
  var rng = random.new(seed)
  sample = Sample.with_moving_checksum(edit rng)
  var app = App.of(sample), data = copy sample.opened
  for _ in 0..30 {
    action = random_action(edit rng, sample, app.document.current.bytes)
    (start, bytes, is_data) = action.written(sample.opened)
    if app.act(action) and is_data { data[start..start + bytes.size].copy_from(bytes) }

    shown = app.document.current.bytes
    checksums = sample.read(shown).values.filter(value => value.checksum is not none)
    for offset, byte in shown {
      expect byte == data[offset] or checksums.any(value => value.start <= offset < value.end)
    }
  }
}

test "a right checksum that hasn't moved is right after a change to what it covers" (seed: u64) {
  var rng = random.new(seed)
  sample = Sample.with_moving_checksum(edit rng)
  var app = App.of(sample)
  for _ in 0..30 {
    before = copy app.document.current.bytes
    _ = app.act(random_action(edit rng, sample, before))
    after = app.document.current.bytes
    expect sample.due_to_be_right(before, after).all(sum => sum.is_right(after))
  }
}

test "edits on and around checksums that move give the file that a plain model does" (seed: u64) {
  var rng = random.new(seed)
  sample = Sample.with_moving_checksum(edit rng)
  var app = App.of(sample), edited = Edited { data: sample.opened }, past = List<Edited>()
  for _ in 0..30 {
    action = random_action(edit rng, sample, sample.shown(edited))
    (start, bytes, _) = action.written(sample.opened)
    outcome = match action {
      :paste(..) => sample.write(edited, start, bytes)
      :enter(value, _, _) | :put_back(value) => sample.set(edited, value, bytes)
    }

    expect app.act(action) == (outcome is not :refused)
    if outcome is :edited(next) { past.push(replace(edit edited, next)) }
    expect app.document.current.bytes == sample.shown(edited)
  }

  for _, earlier in reverse past {
    app.undo()
    expect app.document.current.bytes == sample.shown(earlier)
  }

  for _ in past { app.redo() }
  expect app.document.current.bytes == sample.shown(edited)
}

test "typing half of what a checksum shows makes just that half data" {
  var editor = Editor([0x02, 0x0a, 0x14, 0x1e, 0, 0], "n u8; steps[n] u8; check u16 = sum steps")
  expect editor.set("steps[0]", "255") == [0x02, 0xff, 0x14, 0x13, 0x01, 0x00]
  editor.select("check")
  expect editor.cursor_after("{tab}{right}01") == 5 and editor.screen.app.notice is none
  expect editor.set("n", "4") == [0x04, 0xff, 0x14, 0x1e, 0x01, 0x00]
  expect editor.panel_after("").has("check ! past the end")
}
