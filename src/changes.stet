// The differences between two versions of a file.

pub data Change { offset: Size, before: u8, after: u8 }

pub fn between(before: [u8], after: [u8]) -> List<Change> {
  require before.size == after.size

  var changes = List<Change>()
  for offset in 0..before.size {
    if before[offset] != after[offset] {
      changes.push(Change { offset, before: before[offset], after: after[offset] })
    }
  }

  changes
}

// Returns the text of the list that's saved with the file.
pub fn listing(changes: [Change]) -> Text {
  var text = "# offset old new\n"
  for change in changes {
    text.add("0x{change.offset.hex(8)} {change.before.hex(2)} {change.after.hex(2)}\n")
  }

  text
}

expect between("abc", "abc").is_empty()

expect between("abc", "xbz")
  == [Change { offset: 0, before: 'a', after: 'x' }, Change { offset: 2, before: 'c', after: 'z' }]
