// These tests show fields whose names are long.
import ./editor { Editor, go_to }

const radio = `radio_settings {; memory_banks[2] {; channel_list[2] {; rx_frequency u32; tx_frequency u32; }; }; }`
const last_name = "radio_settings.memory_banks[1].channel_list[1].tx_frequency"

fn at_last_frequency(rows: Size) -> Editor {
  var editor = Editor(List.filled(40, u8(0)), radio)
  editor.session.resize((80, rows))
  _ = editor.press("{go_to}28\r")
  editor
}

fn Editor.last_lines_after(edit self, keys: Str) -> List<Text> {
  @press(keys).lines().last_items(2).map(line => "{line.trim_end()}")
}

test "the box gives a long name whole, and the list and the prompt give its end" {
  var editor = at_last_frequency(24)
  panel = editor.panel_after("")
  expect panel[0] + panel[1] == last_name
  expect panel[2..5] == ["0", "u32 little-endian at 0x001c", "0 to 4294967295"]
  for index, line in panel[5..13] {
    expect line.starts_with("…")
    expect line.ends_with(if index % 2 == 0 { ".rx_frequency 0" } else { ".tx_frequency 0" })
  }

  prompt = editor.last_lines_after("\r7")[1]
  expect prompt.starts_with("…") and prompt.ends_with(".tx_frequency = 7")
}

test "on a short screen, a long name gives way to the status line and the prompt" {
  var editor = at_last_frequency(8)
  lines = editor.last_lines_after("\r7")
  expect lines[0].starts_with("At 0x001c") and lines[1].ends_with(".tx_frequency = 7")
  expect editor.panel_after("")[..2] == ["…{last_name.last_bytes(31)}", "0"]
}
