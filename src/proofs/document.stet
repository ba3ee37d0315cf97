// The steps of `replay`: typing the edits, and then refreshing the checksums in order.
part of document

spec fn is_data(bytes: [u8], opened: [u8], edits: [Frozen<Edit>], span: Span) -> Bool {
  bytes.size == span.end - span.start and every offset in span.start..span.end {
    data_at(opened, edits, offset) == bytes[offset - span.start]
  }
}

proof fn placed_in_order(placed: Placement, layout: Layout, bytes: [u8]) {
  require placed.follows(layout, reading.of(layout, bytes))
  claim are_in_order(placed.checksums, bytes.size)

  file = reading.File { layout, bytes }
  reading.record_is_step(file, layout.top, reading.Reading {})
}

// The first `count` checksums are right if they cover a change, and nothing else has been written.
spec fn are_refreshed(
  checksums: [Checksum],
  count: Int,
  bytes: [u8],
  as_typed: [u8],
  opened: [u8],
) -> Bool {
  0 <= count <= checksums.size
    and bytes.size == as_typed.size
    and (every index in 0..count {
      checksums[index].holds(bytes) or not checksums[index].covers_a_change(bytes, opened)
    })
    and every offset in 0..bytes.size {
      bytes[offset] == as_typed[offset] or any index in 0..count {
        each = checksums[index]
        each.own.start <= offset < each.own.end and each.covers_a_change(bytes, opened)
      }
    }
}

proof fn one_more_refresh(
  checksums: [Checksum],
  done: Int,
  before: [u8],
  after: [u8],
  as_typed: [u8],
  opened: [u8],
) {
  require are_in_order(checksums, before.size), done < checksums.size, after.size == before.size
  require are_refreshed(checksums, done, before, as_typed, opened)

  spec next = checksums[done]

  require every offset in 0..after.size {
    next.own.start <= offset < next.own.end or after[offset] == before[offset]
  }

  require if next.covers_a_change(before, opened) { next.holds(after) } else { after == before }

  claim are_refreshed(checksums, done + 1, after, as_typed, opened)
}

proof fn nothing_moved(
  placed: Placement,
  layout: Layout,
  bytes: [u8],
  as_typed: [u8],
  opened: [u8],
) {
  require placed.follows(layout, reading.of(layout, as_typed))
  require are_refreshed(placed.checksums, placed.checksums.size, bytes, as_typed, opened)
  claim reading.of(layout, bytes) == reading.of(layout, as_typed)

  reading.ignores_checksums(layout, as_typed, bytes)
}
