// These tests see and set the parts of a number, in the view.
import random
import ./editor { Editor, down, end, right, up }
import ./model { Sample }

const settings = """
  mode u16 big \{
    locked  bit 15
    band    bits 7..9
    trim    bits 3..6 signed
    count   bits 0..1
  }
  steps[2] u8
  power i8
  check u8 = sum
  """

const opened: List<u8> = [0xa5, 0x6e, 0x0a, 0x14, 0x10, 0x41]

const keys_layout = `keys[2] u16 {; shift bits 6..9; }`

// Types the keys, and returns the list of fields.
fn Editor.rows_after(edit self, keys: Str) -> List<Text> {
  @panel_after(keys)[4..].filter(line => not line.is_empty())
}

// Goes to a row from the hex column, and stays in the list of fields.
fn to_row(index: Size) -> Text { "\t\t{down.repeat(index)}" }

test "a number keeps its row, and its parts follow it" {
  var editor = Editor(opened, settings)
  expect editor.rows_after("") == [
    "mode 42350",
    "mode.locked 1",
    "mode.band 2",
    "mode.trim -3",
    "mode.count 2",
    "steps[0] 10",
    "steps[1] 20",
    "power 16",
    "check 65",
  ]
  expect editor.screen.app.warning() is none
}

test "the box gives a part's value, bits and range" {
  var editor = Editor(opened, settings)
  editor.session.resize((80, 24))
  expect editor.panel_after(to_row(3))[..4]
    == ["mode.trim", "-3", "bits 3..6 of u16 at 0x0000", "-8 to 7"]
  expect editor.panel_after(up.repeat(2))[2..4] == ["bit 15 of u16 at 0x0000", "0 to 1"]
}

test "the grid selects the whole number, and the parts follow what's typed there" {
  var editor = Editor(opened, settings)
  expect editor.bytes_after("00") == [0x00, 0x6e, 0x0a, 0x14, 0x10, 0x9c]
  expect editor.rows_after("")[..3] == ["mode 110", "mode.locked 0", "mode.band 0"]
  expect editor.press("\r").contains("mode =")
}

test "leaving the list selects the whole number" {
  var editor = Editor([0xff; 4], keys_layout)
  expect editor.panel_after("\t\t{end}")[0] == "keys[1].shift"
  expect editor.panel_after("\t")[0] == "keys[1]" and editor.panel_after(right)[0] == "keys[1]"
}

test "a number that runs past the end has no rows for its parts" {
  var editor = Editor([0xff; 3], keys_layout)
  expect editor.rows_after("") == ["keys[0] 65535", "keys[0].shift 15", "keys[1] ! past the end"]
}

test "any part shows what reading it a bit at a time gives" (seed: u64) {
  var rng = random.new(seed)
  sample = Sample(edit rng)
  bytes = List.filled_by(24, _ => u8(rng.below(256)))
  var editor = Editor(bytes, sample.layout_text())
  editor.session.resize((160, 12))
  _ = editor.press(to_row(0))
  for value in sample.read(bytes).values {
    if value.part is some(part) and value.number is some(number) {
      expected = part.value_in(number.value_of(bytes[value.start..]))
      expect editor.panel_after("")[..2] == [value.name, "{expected}"]
    }

    _ = editor.press(down)
  }
}
