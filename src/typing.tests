// These tests type and paste into the grid and the prompt.
import ./editor { Editor, end, paste, save, undo }

const past_end = "That runs past the end of the file, which can't grow."

test "typing on at the end is refused until another kind of key is pressed" {
  var editor = Editor("abc")
  expect editor.status_after("\thello") == past_end and editor.bytes_after("") == "hel"
  expect editor.bytes_after("{end}p") == "hep"
  expect editor.bytes_after(undo) == "hel"
  expect editor.bytes_after(undo) == "hec"
}

test "a paste reaches the end even if it changes nothing" {
  var editor = Editor("abcd", "a u8")
  expect editor.status_after(paste("61 62 63 64") + "ff") == past_end
  expect editor.status_after(save) == "There's nothing to save."
}
