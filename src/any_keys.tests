// These tests press keys at random, on screens of any size.
import ./editor { Editor }
import ./helpers { mode_bytes, mode_layout, radio_bytes, radio_layout }
import /test/keystrokes {
  backspace, down, end, escape, go_to, home, left, page_down, put_back, redo, right, to_list, undo,
  up,
}

fn Editor.expect_all_to_be_undone(edit self, opened: [u8], keys: [Str], picks: [u8]) {
  for pick in picks {
    expect @bytes_after(keys[pick % keys.size]).size == opened.size
  }

  _ = @press(escape)
  expect @bytes_after(undo.repeat(picks.size)) == opened
}

const radio_keys = [
  up,
  down,
  left,
  right,
  home,
  end,
  page_down,
  undo,
  redo,
  put_back,
  escape,
  backspace,
  go_to,
  "\t",
  "\r",
  "0",
  "02",
  "ff",
  "-",
  "é",
  "\r1\r",
  "\x0723\r",  // This goes to the example's count.
]

test "any keys on any screen leave edits that can all be undone" (
  picks: List<u8>,
  size: u8,
  columns: u8,
  rows: u8,
) {
  opened = radio_bytes.first_items(size)
  var editor = Editor(opened, radio_layout)
  editor.session.resize((columns, rows / 8))
  editor.expect_all_to_be_undone(opened, radio_keys, picks)
}

const mode_keys = [
  up,
  down,
  end,
  undo,
  redo,
  put_back,
  escape,
  "\t",
  "\r",
  "ff",
  "\r0\r",
  "\r3\r",
  "\r-1\r",
  "\ruhf\r",
]

test "any keys among parts and choices leave edits that can all be undone" (
  picks: List<u8>,
  size: u8,
  columns: u8,
  rows: u8,
) {
  opened = mode_bytes.first_items(mode_bytes.size - size % 7)
  var editor = Editor(opened, mode_layout)
  editor.session.resize((columns, rows / 8))

  // This goes to a part, unless the file is too short to have any.
  _ = editor.press("{to_list}{down}{down}")
  editor.expect_all_to_be_undone(opened, mode_keys, picks)
}
