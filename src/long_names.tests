// These tests show fields whose names are long.
import system { FakeDisk }
import ./editor { Editor }
import /test/keystrokes { go_to, save }

with Fs, Disk, FileInfo, FileControl = FakeDisk.new()

const radio = `radio_settings {; memory_banks[2] {; channel_list[2] {; rx_frequency u32; tx_frequency u32; }; }; }`
const last_name = "radio_settings.memory_banks[1].channel_list[1].tx_frequency"

fn at_last_frequency(rows: Size) -> Editor {
  var editor = Editor(List.filled(40, u8(0)), radio)
  editor.session.resize((80, rows))
  _ = editor.press("{go_to}28\r")
  editor
}

fn Editor.last_lines_after(edit self, keys: Str) -> List<Text> {
  @press(keys).lines().last_items(2).map(line => "{line.trim_end()}")
}

test "the box gives a long name whole, and the list and the prompt give its end" {
  var editor = at_last_frequency(24)
  panel = editor.panel_after("")
  expect panel[0] + panel[1] == last_name
  expect panel[2..5] == ["0", "u32 little-endian at 0x001c", "0 to 4294967295"]
  for index, line in panel[5..13] {
    expect line.starts_with("…")
    expect line.ends_with(if index % 2 == 0 { ".rx_frequency 0" } else { ".tx_frequency 0" })
  }

  prompt = editor.last_lines_after("\r7")[1]
  expect prompt.starts_with("…") and prompt.ends_with(".tx_frequency = 7")
}

test "on a short screen, a long name gives way to the status line and the prompt" {
  var editor = at_last_frequency(8)
  lines = editor.last_lines_after("\r7")
  expect lines[0].starts_with("At 0x001c") and lines[1].ends_with(".tx_frequency = 7")
  expect editor.panel_after("")[..2] == ["…{last_name.last_bytes(31)}", "0"]
}

test "the status line and the prompt are in view even where the box isn't" {
  var editor = at_last_frequency(each(4..8))
  lines = editor.last_lines_after("\r7")
  expect lines[0].starts_with("At 0x001c") and lines[1].ends_with(".tx_frequency = 7")
}

test "a box with room for just one line keeps the name's last letter" {
  expect name_in_box(name_of(136), 60, 8, :question) == "…{name_of(136).last_bytes(28)}"
}

type NameSize = Int where 1 <= it <= 150
type Columns = Int where 60 <= it <= 160
type Rows = Int where 8 <= it <= 30

// What's at the bottom of the screen.
type Below = help | prompt | choices | question

fn name_of(size: Size) -> Text { "abcdefghijklmnopqrstuvwxyz".repeat(6).first_bytes(size) }

fn is_whole_or_end(shown: Str, name: Str) -> Bool {
  shown == name
    or (shown.strip_prefix("…") is some(rest) and rest.size > 0 and name.ends_with(rest))
}

// Checks the screen, and returns the name as the Field box gives it.
fn name_in_box(name: Str, columns: Size, rows: Size, below: Below) -> Text {
  choices = List.filled_by(200, value => "C{value} {value + 8}").join(", ")
  declared = if below is :question { "= sum rest" } else { "({choices})" }
  layout = if below is :prompt { "{name} u8" } else { "{name} u8 {declared}; rest u8" }
  var editor = Editor.on_disk([7, 0, 0], layout)
  editor.session.resize((columns, rows))

  keys = match below {
    :help => ""
    :prompt | :choices => "\r9"
    :question => "{go_to}2\r11{go_to}0\r{save}"
  }

  lines = editor.last_lines_after(keys)
  match below {
    :help => expect lines[0].starts_with("At 0x") and lines[1].starts_with("Tab pane")
    :prompt | :choices => expect lines[0].starts_with("At 0x")
      and lines[1].strip_suffix(" = 9") is some(label)
      and is_whole_or_end(label, name)
    :question => expect editor.press("")
      .words()
      .list()
      .join("")
      .contains("Saveanyway?(y/n)Thechecksumin{name}iswrong.")
  }

  panel = editor.panel_after("")
  if panel.first_where(line => line.ends_with(" 7")) is some(row) {
    expect is_whole_or_end(row.cut(' ').0, name)
  }

  panel.filter(line => not line.has(' ') and line != "7").join("")
}

test "any name is shown whole or by its end, and leaves the last lines in view" (
  size: NameSize,
  columns: Columns,
  rows: Rows,
  below: Below,
) {
  expect is_whole_or_end(name_in_box(name_of(size), columns, rows, below), name_of(size))
}

test "in 80 by 24, the box gives any name of up to 90 characters whole" {
  name = name_of(each(1, 32, 33, 64, 65, 90))
  expect name_in_box(name, 80, 24, each(Below.all)) == name
}

test "a name of 90 characters is whole beside the grid of a large file too" {
  var editor = Editor(List.filled(1 << 20, u8(0)), "{name_of(90)} u8")
  editor.session.resize((80, 24))
  expect editor.panel_after("")[..4].join("") == "{name_of(90)}0"
}

test "a long name leaves room for what's typed" {
  var editor = Editor([1], "{"a".repeat(80)} u8")
  editor.session.resize((80, 24))
  expect editor.press("\r123").contains("123")
}

type PromptColumns = Int where 44 <= it <= 160

test "the longest number can be read as it's typed, whatever the name and the screen" (
  name_size: u8,
  columns: PromptColumns,
) {
  name = "a".repeat(1 + Int(name_size))
  var editor = Editor(List.filled(8, u8(0)), "{name} i64")
  editor.session.resize((columns, 24))
  number = "{Int.min_value()}"
  prompt = editor.press("\r{number}").lines().last() else panic("the screen has lines")
  expect prompt.trim_end().ends_with("{name.last_bytes(19)} = {number}")
}
