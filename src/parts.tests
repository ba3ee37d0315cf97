// These tests see and set parts and choices, in the view.
import random
import system { FakeDisk }
import ./model { Sample }
import ./editor { Editor }
import ./helpers { listed_changes, mode_bytes, mode_layout }
import /test/keystrokes { down, end, escape, redo, right, save, to_list, undo, up }

with Fs, Disk, FileInfo, FileControl = FakeDisk.new()

const keys_layout = `keys[2] u16 {; shift bits 6..9; }`

// Types the keys, and returns the list of fields.
fn Editor.rows_after(edit self, keys: Str) -> List<Text> {
  @panel_after(keys)[4..].filter(line => not line.is_empty())
}

test "a number keeps its row, and its parts follow it" {
  var editor = Editor(mode_bytes, mode_layout)
  expect editor.rows_after("") == [
    "mode 42350",
    "mode.locked yes (1)",
    "mode.band air (2)",
    "mode.trim -3",
    "mode.count 2",
    "steps[0] 10",
    "steps[1] 20",
    "power high (16)",
    "check 65",
  ]
  expect editor.screen.app.warning() is none
}

test "the box gives a part's value, bits and range" {
  var editor = Editor(mode_bytes, mode_layout)
  editor.session.resize((80, 24))
  editor.select("mode.trim")
  expect editor.panel_after("")[..4] == ["mode.trim", "-3", "bits 3..6 of u16 at 0x0000", "-8 to 7"]
  expect editor.panel_after(up.repeat(2))[2..4] == ["bit 15 of u16 at 0x0000", "0 to 1"]
}

test "the grid selects the whole number, and the parts follow what's typed there" {
  var editor = Editor(mode_bytes, mode_layout)
  expect editor.bytes_after("00") == [0x00, 0x6e, 0x0a, 0x14, 0x10, 0x9c]
  expect editor.rows_after("")[..3] == ["mode 110", "mode.locked no (0)", "mode.band vhf (0)"]
  expect editor.press("\r").contains("mode =")
}

test "leaving the list selects the whole number" {
  var editor = Editor([0xff; 4], keys_layout)
  expect editor.panel_after("\t\t{end}")[0] == "keys[1].shift"
  expect editor.panel_after("\t")[0] == "keys[1]" and editor.panel_after(right)[0] == "keys[1]"
}

test "a number that runs past the end has no rows for its parts" {
  var editor = Editor([0xff; 3], keys_layout)
  expect editor.rows_after("") == ["keys[0] 65535", "keys[0].shift 15", "keys[1] ! past the end"]
}

test "any part shows what reading it a bit at a time gives" (seed: u64) {
  var rng = random.new(seed)
  sample = Sample(edit rng)
  bytes = List.filled_by(24, _ => u8(rng.below(256)))
  var editor = Editor(bytes, sample.layout_text())
  editor.session.resize((160, 12))
  _ = editor.press(to_list)
  for value in sample.read(bytes).values {
    if value.part is some(part) and value.number is some(number) {
      expected = part.value_in(number.value_of(bytes[value.start..]))
      expect editor.panel_after("")[..2] == [value.name, "{expected}"]
    }

    _ = editor.press(down)
  }
}

test "setting a part is one edit, after which it's still selected" {
  var editor = Editor.on_disk(mode_bytes, mode_layout)
  editor.select("mode.band")
  expect editor.press("\r").contains("mode.band =")
  expect editor.bytes_after("uhf\r") == [0xa4, 0xee, 0x0a, 0x14, 0x10, 0xc0]
  expect editor.highlighted().starts_with("mode.band ") and editor.screen.app.prompt is none

  expect editor.status_after(save).starts_with("Saved")
  expect listed_changes() == ["0x00000000 a5 a4", "0x00000001 6e ee", "0x00000005 41 c0"]
  expect editor.bytes_after(undo) == mode_bytes
  expect editor.bytes_after(redo) == [0xa4, 0xee, 0x0a, 0x14, 0x10, 0xc0]
}

test "a value that doesn't fit its part is refused, and the prompt stays open" {
  (name, range, typed): (Str, Str, Str) = each(
    ("mode.band", "0 to 7", "8"),
    ("mode.band", "0 to 7", "-1"),
    ("mode.band", "0 to 7", "18446744073709551616"),
    ("mode.trim", "-8 to 7", "8"),
    ("mode.trim", "-8 to 7", "-9"),
    ("mode.trim", "-8 to 7", "0xf"),
  )
  var editor = Editor(mode_bytes, mode_layout)
  editor.select(name)
  expect editor.status_after("\r{typed}\r") == "Refused: this part holds {range}."
  expect editor.bytes_after("") == mode_bytes and editor.screen.app.prompt is not none
}

test "a name that isn't one of its own choices is refused, and the prompt stays open" {
  (name, typed): (Str, Str) = each(
    ("mode.band", "UHF"),
    ("mode.band", "high"),
    ("mode.band", "uh"),
    ("mode.band", ""),
    ("power", "uhf"),
    ("mode.trim", "uhf"),
  )
  var editor = Editor(mode_bytes, mode_layout)
  editor.select(name)
  expect editor.status_after("\r{typed}\r").contains("whole number")
  expect editor.bytes_after("") == mode_bytes and editor.screen.app.prompt is not none
}

test "each choice's name reads back as its value, wherever it's declared" (values: List<i8>) {
  distinct = Set.of(values).keys().first_items(8).map(value => Int(value))
  if distinct.is_empty() { return }

  list = distinct.map(value => "v{value + 128} {value}").join(", ")
  (layout, name): (Text, Str) =
    each(("n[2] i16 big ({list})", "n[1]"), ("n u32 \{; p bits 5..12 signed ({list}); }", "n.p"))
  var editor = Editor([0x5a; 4], layout)
  editor.select(name)
  for value in distinct {
    expect editor.panel_after("\r v{value + 128} \r")[1] == "v{value + 128} ({value})"
  }
}

const band_choices = "vhf (0)  uhf (1)  air (2)"

test "the choices are shown while their prompt is open, even after a refusal" {
  var editor = Editor(mode_bytes, mode_layout)
  editor.select("mode.band")
  expect not editor.press("").contains("vhf")
  expect editor.press("\r").contains(band_choices) and not editor.press("").contains("…")
  shown = editor.press("8\r")
  expect shown.contains(band_choices) and shown.contains("Refused")
  expect not editor.press(escape).contains("vhf")
  expect editor.press("{down.repeat(5)}\r").contains("auto (-1)  low (0)  high (16)")
}

type ChoiceCount = Int where 1 <= it <= 400
type Columns = Int where 44 <= it <= 160
type Rows = Int where 6 <= it <= 40

test "as many choices as fit are shown whole, and then an ellipsis if there are more" (
  count: ChoiceCount,
  columns: Columns,
  rows: Rows,
) {
  list = List.filled_by(count, value => "c{value} {value}").join(",")
  var editor = Editor([0xff; 2], "n u16 ({list})")
  editor.session.resize((columns, rows))
  screen = editor.press("\r12").lines().map(line => "{line.trim_end()}")
  expect screen[rows - 1] == "n = 12"

  lines = screen.filter(line => line.starts_with("c"))
  text = lines.join("  ")
  shown = text.count("(")
  expected = List.filled_by(shown, value => "c{value} ({value})").join("  ")
  expect shown > 0 and text == if shown == count { expected } else { "{expected} …" }
  if shown < count {
    expect lines.size == max(rows - 8, 1)
    expect lines[lines.size - 1].char_count() + "  c{shown} ({shown})".size > columns
  }
}

test "a choice that's wider than the screen is cut, and the rest are still shown" {
  var editor = Editor([9], "n u8 ({"a".repeat(200)} 0, b 1)")
  expect editor.press("\r").contains("a…\nb (1)")
}

test "the cursor stays in view above the choices" {
  var editor = Editor(List.filled(4096, u8(0)), "n[4096] u8 (one 1)")
  expect editor.press("{end}\r").contains("0ff0  00")
}

test "the choices leave room for the prompt on a short screen" {
  var editor = Editor(mode_bytes, mode_layout)
  editor.select("mode.band")
  editor.session.resize((80, each(3..10)))
  lines = editor.press("\r8\r").lines().map(line => "{line.trim_end()}")
  expect lines.last_items(3) == [band_choices, "Refused: this part holds 0 to 7.", "mode.band = 8"]
}

test "entering a part's own value leaves nothing to undo" {
  var editor = Editor(mode_bytes, mode_layout)
  editor.select("mode.band")
  expect editor.status_after("\r{each("2", "air")}\r{undo}") == "There's nothing to undo."
}

test "the list has only the bytes of a number that changed" {
  var editor = Editor.on_disk(mode_bytes, mode_layout)
  editor.select("mode.trim")
  expect editor.bytes_after("\r-8\r{save}") == [0xa5, 0x46, 0x0a, 0x14, 0x10, 0x19]
  expect listed_changes() == ["0x00000001 6e 46", "0x00000005 41 19"]
  expect editor.bytes_after("{up}\r7\r") == [0xa7, 0xc6, 0x0a, 0x14, 0x10, 0x9b]
  expect editor.rows_after("").has("mode.band 7") and editor.screen.app.warning() is none
  expect editor.bytes_after("{down.repeat(5)}\rauto\r") == [0xa7, 0xc6, 0x0a, 0x14, 0xff, 0x8a]
  expect editor.panel_after("")[..2] == ["power", "auto (-1)"]
}

test "a part that's a count moves the fields after it" {
  var editor = Editor(mode_bytes, mode_layout)
  editor.select("mode.count")
  expect editor.bytes_after("\r3\r") == [0xa5, 0x6f, 0x0a, 0x14, 0x10, 0x41]
  expect editor.rows_after("")[7..] == ["steps[2] 16", "power 65", "check ! past the end"]
  expect editor.status_after("\r4\r").starts_with("Refused")
  _ = editor.press(escape)
  expect editor.bytes_after("\r1\r") == [0xa5, 0x6d, 0x0a, 0x14, 0x30, 0x41]
  expect editor.rows_after("")[4..] == ["mode.count 1", "steps[0] 10", "power 20", "check 48"]
}

test "a part of a repeated number is set in just that one" {
  var editor = Editor([0xff; 4], keys_layout)
  editor.select("keys[1].shift")
  expect editor.bytes_after("\r0\r") == [0xff, 0xff, 0x3f, 0xfc]
}

test "a part can reach the top of a u64" {
  var editor = Editor([1, 0, 0, 0, 0, 0, 0, 0], `w u64 {; high bits 1..63 signed; }`)
  editor.select("w.high")
  expect editor.status_after("\r4611686018427387904\r").starts_with("Refused")
  _ = editor.press(escape)
  expect editor.bytes_after("\r-4611686018427387904\r") == [1, 0, 0, 0, 0, 0, 0, 0x80]
  expect editor.bytes_after("\r-1\r") == [0xff; 8]
}

test "setting any part of any layout changes just its bits, and the checksums" (seed: u64) {
  var rng = random.new(seed)
  for _ in 0..5 {
    sample = Sample(edit rng)
    var editor = Editor(sample.opened, sample.layout_text()), typed = copy sample.opened
    _ = editor.press(to_list)
    for row in 0..20 {
      value = copy (sample.read(typed).values.get(row) else break)
      if value.part is some(part) and value.number is some(number) {
        wanted = part.value_in(number.value_of(model.random_bytes(edit rng, number.width)))
        part.put(wanted, number, edit typed[value.start..value.end])
        expect editor.bytes_after("\r{wanted}\r") == sample.with_checksums(typed)
        expect editor.panel_after("")[..2] == [value.name, "{wanted}"]
      }

      _ = editor.press(down)
    }
  }
}
