// The differences between two versions of a file.

pub data Change { offset: Size, before: u8, after: u8 }

pub fn between(before: [u8], after: [u8]) -> List<Change> {
  require before.size == after.size

  // Each change is a real one, and none is left out or listed twice.
  claim every change in result {
    change.offset < before.size
      and change.before == before[change.offset]
      and change.after == after[change.offset]
      and change.before != change.after
  }

  claim every offset in 0..before.size {
    before[offset] == after[offset] or any change in result { change.offset == offset }
  }

  claim every index in 1..result.size { result[index - 1].offset < result[index].offset }

  var changes = List<Change>()
  for offset in 0..before.size {
    if before[offset] != after[offset] {
      changes.push(Change { offset, before: before[offset], after: after[offset] })
    }
  }

  changes
}

// Returns the text of the list that's saved with the file.
pub fn listing(changes: [Change]) -> Text {
  var text = "# offset old new\n"
  for change in changes {
    text.add("0x{change.offset.hex(8)} {change.before.hex(2)} {change.after.hex(2)}\n")
  }

  text
}

expect between("abc", "abc").is_empty()

expect between("abc", "xbz")
  == [Change { offset: 0, before: 'a', after: 'x' }, Change { offset: 2, before: 'c', after: 'z' }]

test "the list has a line for each change, which reads back" (changes: List<Change>) {
  lines = listing(changes).lines()
  expect lines.size == changes.size + 1
  for index, change in changes {
    numbers =
      lines[index + 1].trim_prefix("0x").split(' ').filter_map(word => word.parse_digits(16))
    expect numbers.map(each => Int(each)) == [change.offset, Int(change.before), Int(change.after)]
  }
}
