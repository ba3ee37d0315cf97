// The differences between two versions of a file.

pub data Change { offset: Size, before: u8, after: u8 }

pub fn between(before: [u8], after: [u8]) -> List<Change> {
  require before.size == after.size

  var changes = List<Change>()
  for offset in 0..before.size {
    if before[offset] != after[offset] {
      changes.push(Change { offset, before: before[offset], after: after[offset] })
    }
  }

  changes
}

expect between("abc", "abc").is_empty()

expect between("abc", "xbz")
  == [Change { offset: 0, before: 'a', after: 'x' }, Change { offset: 2, before: 'c', after: 'z' }]
