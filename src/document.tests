test "edits are undone and redone in order" {
  var document = Document(copy "abcd".bytes)
  document.write(1, "XY")
  document.write(2, "Z")
  expect document.current.bytes == "aXZd"
  expect document.undo() == 2 and document.current.bytes == "aXYd"
  expect document.undo() == 1 and document.current.changes.is_empty()
  expect document.undo() is none
  expect document.redo() == 1 and document.current.bytes == "aXYd"

  document.write(0, "!")
  expect document.redo() is none
}

test "an edit that would grow the file is refused whole" {
  var document = Document(copy "abcd".bytes)
  expect document.write(3, "XY") fails :past_end
  expect document.current.bytes == "abcd"
}

test "typing what's already there isn't an edit" {
  var document = Document(copy "abcd".bytes)
  document.write(0, "ab")
  expect document.undo() is none
}
