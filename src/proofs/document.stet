// The steps of `apply` and `mend_and_replay`.
part of document

spec fn Document.is_left_wrong(self, checksum: Checksum, next: Version) -> Bool {
  checksum.covers_a_change(next.bytes, @current.bytes)
    and next.wrong_checksums.has(checksum.own.start)
    and checksum.holds(@opened.value)
}

// Whether this is the edit `change`, with any more values being for checksums that may be mended.
spec fn Document.is_mended(self, last: Edit, change: Edit, placed: Placement) -> Bool {
  last == Edit { ..change, given: last.given }
    and change.given.value.is_prefix_of(last.given.value)
    and every value in last.given.value {
      change.given.value.has(value)
        or any each in placed.checksums { each.own == value.span and @may_mend(each) }
    }
}

// Whether this edit's bytes would be shown if no checksum had to be right.
spec fn Document.shows_its_bytes(self, change: Edit) -> Bool {
  (every value in change.given.value { value.agrees_with(change.at, change.bytes()) })
    and (change.is_data or any value in change.given.value {
      value.span.start == change.at
        and value.bytes == change.bytes()
        and @current.placement.checksum_in(@layout.value, value.span) == value.checksum
    })
}

proof fn only_checksums_overwrite(document: Document, change: Edit, last: Edit, next: Version) {
  spec (at, bytes) = (change.at, change.bytes())
  spec opened = document.opened.value
  spec edits = document.edits + [Frozen.of(last)]

  require every value in change.given.value { value.agrees_with(at, bytes) }
  require document.is_mended(last, change, next.placement)
  require is_patch(opened, edits, next)
  require every value in next.given { last.given.value.has(value) }
  require change.is_data
    or any value in next.given { value.span.start == at and value.bytes == bytes }
  require at + bytes.size <= opened.size and next.bytes[at..at + bytes.size] != bytes

  claim document.overwrites(next, at, bytes)
}

proof fn value_is_not_data(opened: [u8], edits: [Frozen<Edit>], change: Edit) {
  claim change.is_data or all_data(opened, edits + [Frozen.of(change)]) == all_data(opened, edits)
}

proof fn same_data(opened: [u8], edits: [Frozen<Edit>], last: Edit, change: Edit) {
  require last == Edit { ..change, given: last.given }
  claim all_data(opened, edits + [Frozen.of(last)]) == all_data(opened, edits + [Frozen.of(change)])
}

spec fn Document.is_retyped_by(self, change: Edit) -> Bool {
  @current.value.is_retyped_by(change, @layout.value, @opened.value, @edits)
}
