// These tests move checksums on and off the user's data, in the view.
import ./editor { Editor, go_to, paste, right, undo }

const counted = "n u8; steps[n] u8; check u8 = sum steps"

// The keys that go to an offset.
fn at(offset: Size) -> Text { "{go_to}{offset}\r" }

// The keys that set the number at an offset, whatever its prompt offers.
fn set(offset: Size, value: Int) -> Text { "{at(offset)}\r\x15{value}\r" }

test "a byte that's typed over a checksum that shows it already is there when that moves off" {
  opened: List<u8> = [0x02, 0x0a, 0x14, 0x1e, 0x00]
  typed: List<u8> = [0x02, 0x05, 0x0a, 0x0f, 0x00]
  var editor = Editor(opened, counted)
  expect editor.bytes_after("{right}050a0f") == typed
  expect editor.bytes_after(set(0, 3)) == [0x03, 0x05, 0x0a, 0x0f, 0x1e]
  for earlier in [typed, typed, [0x02, 0x05, 0x14, 0x19, 0x00], opened] {
    expect editor.bytes_after(undo) == earlier
  }
}

test "a paste of what's shown is an edit only where a checksum hides other data" {
  var editor = Editor([0x02, 0x0a, 0x14, 0x1e, 0x00], counted)
  _ = editor.press("{at(1)}{paste("0a 14 1e")}")
  expect editor.status_after(undo) == "There's nothing to undo."

  _ = editor.press("{at(1)}05{paste("14 19")}{at(2)}{paste("14 19")}")
  expect editor.bytes_after(set(0, 3)) == [0x03, 0x05, 0x14, 0x19, 0x32]
  expect editor.bytes_after(undo.repeat(3)) == [0x02, 0x0a, 0x14, 0x1e, 0x00]
}
