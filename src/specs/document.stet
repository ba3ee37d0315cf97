// The terms that claims use about a document and its edits. None of this runs.
part of document

spec fn Document.has_checksum_in(self, start: Int, end: Int) -> Bool {
  reading.of(@layout.value, @current.bytes).has_checksum_in(@layout.value, Extent { start, end })
}

// Whether these bytes are shown at this offset, and no checksum hides others there.
spec fn Document.has_as_data(self, at: Int, bytes: [u8]) -> Bool {
  at + bytes.size <= @opened.size and every index, byte in bytes {
    @current.bytes.get(at + index) == byte and data_at(@opened.value, @edits, at + index) == byte
  }
}

// Whether this row's value reads as it does at the same place in the opened file.
pub spec fn Document.is_as_opened(self, row: Row) -> Bool {
  now = @current.bytes[row.span.start..row.span.end]
  then = @opened[row.span.start..row.span.end]
  if row.slot?.shape is some(:part(format, bits)) {
    bits.value_of(format.value_of(now)) == bits.value_of(format.value_of(then))
  } else {
    now == then
  }
}

// Whether there's one more step to undo than `earlier` has, which leads back to its bytes, and none
// to redo. Nothing but checksums has changed outside these offsets.
pub spec fn Document.is_one_edit_after(self, earlier: Document, start: Int, end: Int) -> Bool {
  @edits.size == earlier.edits.size + 1
    and @undone.is_empty()
    and @history == earlier.history[..@edits.size] + [@current.bytes]
    and every offset in 0..@opened.size {
      start <= offset < end
        or @current.bytes.get(offset) == earlier.current.bytes.get(offset)
        or @current.value.may_hide_data(@opened.value, offset)
        or earlier.current.value.may_hide_data(@opened.value, offset)
    }
}

// Whether the edits are those of `earlier` and then one of these bytes.
spec fn Document.has_added(self, earlier: Document, at: Int, bytes: [u8], is_data: Bool) -> Bool {
  @edits.last() is some(last)
    and @edits == earlier.edits + [last]
    and last.at == at
    and last.bytes() == bytes
    and last.is_data == is_data
}

// Whether `next` has another byte in place of one of these, in a checksum that has to be right.
// That's one that covers a change, or that was right on opening and has covered one until now.
spec fn Document.overwrites(self, next: Version, at: Int, bytes: [u8]) -> Bool {
  any index, byte in bytes {
    offset = at + index
    next.bytes.get(offset) != byte
      and (next.has_refreshed(@opened.value, offset) or any each in next.placement.checksums {
        each.own.start <= offset < each.own.end and @may_mend(each)
      })
  }
}

spec fn Document.may_mend(self, checksum: Checksum) -> Bool {
  checksum.holds(@opened.value) and checksum.covers_a_change(@current.bytes, @opened.value)
}

// Whether each checksum that was right on opening, and has the place and the range that it had
// then, is right if it covers a byte that differs from `earlier`.
spec fn Document.keeps_right_checksums(self, earlier: [u8]) -> Bool {
  every each in @current.placement.checksums {
    each.holds(@current.bytes) or not @must_be_right(each, @current.value, earlier)
  }
}

spec fn Document.must_be_right(self, checksum: Checksum, version: Version, earlier: [u8]) -> Bool {
  first = placement.place(@layout.value, @opened.value)
  checksum.holds(@opened.value)
    and checksum.covers_a_change(version.bytes, earlier)
    and first.checksums.has(checksum)
    and first.checksum_in(@layout.value, checksum.own)
      == version.placement.checksum_in(@layout.value, checksum.own)
}
