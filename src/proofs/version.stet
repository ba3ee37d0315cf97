// The steps of `replay`, which refreshes the checksums in order.
part of version

proof fn placed_in_order(placed: Placement, layout: Layout, bytes: [u8]) {
  require placed.follows(layout, reading.of(layout, bytes))
  claim are_in_order(placed.checksums, bytes.size)

  file = reading.File { layout, bytes }
  reading.record_is_step(file, layout.top, reading.Reading {})
}

// The first `count` checksums are right if they cover a change, and nothing else has been written.
spec fn are_refreshed(
  checksums: [Checksum],
  count: Int,
  bytes: [u8],
  as_given: [u8],
  opened: [u8],
) -> Bool {
  0 <= count <= checksums.size
    and bytes.size == as_given.size
    and (every index in 0..count {
      checksums[index].holds(bytes) or not checksums[index].covers_a_change(bytes, opened)
    })
    and every offset in 0..bytes.size {
      bytes[offset] == as_given[offset] or any index in 0..count {
        each = checksums[index]
        each.own.start <= offset < each.own.end and each.covers_a_change(bytes, opened)
      }
    }
}

proof fn one_more_refresh(
  checksums: [Checksum],
  done: Int,
  before: [u8],
  after: [u8],
  as_given: [u8],
  opened: [u8],
) {
  require are_in_order(checksums, before.size), done < checksums.size, after.size == before.size
  require are_refreshed(checksums, done, before, as_given, opened)

  spec next = checksums[done]

  require every offset in 0..after.size {
    next.own.start <= offset < next.own.end or after[offset] == before[offset]
  }

  require if next.covers_a_change(before, opened) { next.holds(after) } else { after == before }

  claim are_refreshed(checksums, done + 1, after, as_given, opened)
}

proof fn nothing_moved(
  placed: Placement,
  layout: Layout,
  bytes: [u8],
  as_given: [u8],
  opened: [u8],
) {
  require placed.follows(layout, reading.of(layout, as_given))
  require are_refreshed(placed.checksums, placed.checksums.size, bytes, as_given, opened)
  claim reading.of(layout, bytes) == reading.of(layout, as_given)

  reading.ignores_checksums(layout, as_given, bytes)
}
