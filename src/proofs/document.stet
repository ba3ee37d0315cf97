// The steps of `preview`, and of `replay`, which refreshes the checksums in order.
part of document

spec fn is_data(bytes: [u8], opened: [u8], edits: [Frozen<Edit>], span: Span) -> Bool {
  bytes.size == span.end - span.start and every offset in span.start..span.end {
    data_at(opened, edits, offset) == bytes[offset - span.start]
  }
}

spec fn all_data(opened: [u8], edits: [Frozen<Edit>]) -> [u8] {
  claim result.size == opened.size
  claim every offset, byte in result { data_at(opened, edits, offset) == byte }

  range_list(0, opened.size).map(offset => last_typed(edits, offset) else opened[offset])
}

spec fn Document.is_suspect(self, checksum: Checksum, next: Version) -> Bool {
  checksum.covers_a_change(next.bytes, @current.bytes)
    and next.wrong_checksums.has(checksum.own.start)
    and checksum.holds(@opened.value)
}

// Whether this is the edit `change`, with any more values being for checksums that may be mended.
spec fn Document.is_mended(self, last: Edit, change: Edit, placed: Placement) -> Bool {
  last == Edit { ..change, given: last.given }
    and change.given.value.is_prefix_of(last.given.value)
    and every value in last.given.value {
      change.given.value.has(value)
        or any each in placed.checksums { each.own == value.span and @may_mend(each) }
    }
}

// Whether this edit's bytes would be shown if no checksum had to be right.
spec fn Document.shows_its_bytes(self, change: Edit) -> Bool {
  (every value in change.given.value { value.agrees_with(change.at, change.bytes()) })
    and (change.is_data or any value in change.given.value {
      value.span.start == change.at
        and value.bytes == change.bytes()
        and @current.placement.checksum_in(@layout.value, @opened.size, value.span)
          == value.checksum
    })
}

proof fn only_checksums_overwrite(document: Document, change: Edit, last: Edit, next: Version) {
  spec (at, bytes) = (change.at, change.bytes())
  spec opened = document.opened.value
  spec edits = document.edits + [Frozen.of(last)]

  require every value in change.given.value { value.agrees_with(at, bytes) }
  require document.is_mended(last, change, next.placement)
  require is_patch(opened, edits, next)
  require every value in next.given { last.given.value.has(value) }
  require change.is_data
    or any value in next.given { value.span.start == at and value.bytes == bytes }
  require at + bytes.size <= opened.size and next.bytes[at..at + bytes.size] != bytes

  claim document.overwrites(next, at, bytes)
}

proof fn value_is_not_data(opened: [u8], edits: [Frozen<Edit>], change: Edit) {
  claim change.is_data or all_data(opened, edits + [Frozen.of(change)]) == all_data(opened, edits)
}

proof fn same_data(opened: [u8], edits: [Frozen<Edit>], last: Edit, change: Edit) {
  require last == Edit { ..change, given: last.given }
  claim all_data(opened, edits + [Frozen.of(last)]) == all_data(opened, edits + [Frozen.of(change)])
}

proof fn placed_in_order(placed: Placement, layout: Layout, bytes: [u8]) {
  require placed.follows(layout, reading.of(layout, bytes))
  claim are_in_order(placed.checksums, bytes.size)

  file = reading.File { layout, bytes }
  reading.record_is_step(file, layout.top, reading.Reading {})
}

// The first `count` checksums are right if they cover a change, and nothing else has been written.
spec fn are_refreshed(
  checksums: [Checksum],
  count: Int,
  bytes: [u8],
  as_given: [u8],
  opened: [u8],
) -> Bool {
  0 <= count <= checksums.size
    and bytes.size == as_given.size
    and (every index in 0..count {
      checksums[index].holds(bytes) or not checksums[index].covers_a_change(bytes, opened)
    })
    and every offset in 0..bytes.size {
      bytes[offset] == as_given[offset] or any index in 0..count {
        each = checksums[index]
        each.own.start <= offset < each.own.end and each.covers_a_change(bytes, opened)
      }
    }
}

proof fn one_more_refresh(
  checksums: [Checksum],
  done: Int,
  before: [u8],
  after: [u8],
  as_given: [u8],
  opened: [u8],
) {
  require are_in_order(checksums, before.size), done < checksums.size, after.size == before.size
  require are_refreshed(checksums, done, before, as_given, opened)

  spec next = checksums[done]

  require every offset in 0..after.size {
    next.own.start <= offset < next.own.end or after[offset] == before[offset]
  }

  require if next.covers_a_change(before, opened) { next.holds(after) } else { after == before }

  claim are_refreshed(checksums, done + 1, after, as_given, opened)
}

proof fn nothing_moved(
  placed: Placement,
  layout: Layout,
  bytes: [u8],
  as_given: [u8],
  opened: [u8],
) {
  require placed.follows(layout, reading.of(layout, as_given))
  require are_refreshed(placed.checksums, placed.checksums.size, bytes, as_given, opened)
  claim reading.of(layout, bytes) == reading.of(layout, as_given)

  reading.ignores_checksums(layout, as_given, bytes)
}
