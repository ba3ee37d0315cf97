// Typing what's shown changes nothing that's shown. It changes the data only under checksums, so
// nothing moves, the same values are in place, and the same checksums are refreshed.
part of version

pub proof fn retyping_shows_the_same(
  layout: Layout,
  opened: [u8],
  edits: [Frozen<Edit>],
  change: Edit,
  before: Version,
  after: Version,
) {
  spec more_edits = edits + [Frozen.of(change)]

  require more_edits.size <= Size.max_items(), before.is_retyped_by(change, layout, opened, edits)
  require before.has_layers(layout, opened, edits), before.keeps_checksums(opened)
  require after.has_layers(layout, opened, more_edits), after.keeps_checksums(opened)

  claim after.bytes == before.bytes

  (a, b) = (data_file(layout, opened, edits), data_file(layout, opened, more_edits))
  prove every offset, byte in b.bytes {
    byte == (change.bytes().get(offset - change.at) else a.bytes[offset])
  }

  only_checksums_hide_data(layout, opened, edits, before)
  reading.ignores_checksums(layout, a.bytes, b.bytes)
  same_values_are_in_place(a, b, change.given.value)
  same_sums_are_same_checksums(
    before.placement.checksums,
    after.placement.checksums,
    reading.of(layout, a.bytes).sums,
  )
  placed_in_order(before.placement, layout, a.bytes)
  prove every offset, byte in before.bytes {
    before.has_refreshed(opened, offset)
      or byte == (given_at(a, change.given.value, offset) else b.bytes[offset])
  }

  prove every offset, byte in after.bytes {
    after.has_refreshed(opened, offset)
      or byte == (given_at(b, change.given.value, offset) else b.bytes[offset])
  }

  prove before.bytes.size == after.bytes.size
  prove every offset in 0..before.bytes.size {
    before.bytes[offset] == after.bytes[offset]
      or before.has_refreshed(opened, offset)
      or after.has_refreshed(opened, offset)
  }

  checksums = before.placement.checksums
  refreshes_agree(checksums, checksums.size, before.bytes, after.bytes, opened)
}

proof fn only_checksums_hide_data(
  layout: Layout,
  opened: [u8],
  edits: [Frozen<Edit>],
  version: Version,
) {
  require version.has_layers(layout, opened, edits)

  spec data = all_data(opened, edits)
  claim every offset, byte in version.bytes {
    byte == data[offset]
      or reading.of(layout, data).is_in_checksum(layout, offset)
      or any sum in reading.of(layout, data).sums { sum.own.start <= offset < sum.own.end }
  }
}

proof fn same_values_are_in_place(a: File, b: File, values: [Frozen<Given>]) {
  require a.layout == b.layout, reading.of(a.layout, a.bytes) == reading.of(b.layout, b.bytes)
  require every offset: Int { a.indexes_at(offset) == b.indexes_at(offset) }
  claim every offset: Int { given_at(a, values, offset) == given_at(b, values, offset) }

  if values.size > 0 { same_values_are_in_place(a, b, values[..values.size - 1]) }
}

proof fn same_sums_are_same_checksums(a: [Checksum], b: [Checksum], sums: [reading.Sum]) {
  require placement.are_same_sums(a, sums), placement.are_same_sums(b, sums)
  claim a == b
}

// Whether two files differ only in checksums that either has refreshed, from this one on.
spec fn differ_from(checksums: [Checksum], first: Int, a: [u8], b: [u8], opened: [u8]) -> Bool {
  a.size == b.size and every offset in 0..a.size {
    a[offset] == b[offset] or any index, each in checksums {
      index >= first
        and each.own.start <= offset < each.own.end
        and (each.covers_a_change(a, opened) or each.covers_a_change(b, opened))
    }
  }
}

// A checksum covers no later one, so each in turn covers the same bytes in both files.
proof fn refreshes_agree(checksums: [Checksum], count: Int, a: [u8], b: [u8], opened: [u8]) {
  require are_in_order(checksums, a.size), 0 <= count <= checksums.size
  require differ_from(checksums, 0, a, b, opened)
  require every each in checksums { each.holds(a) or not each.covers_a_change(a, opened) }
  require every each in checksums { each.holds(b) or not each.covers_a_change(b, opened) }
  decreases count
  claim differ_from(checksums, count, a, b, opened)

  if count == 0 { return }
  refreshes_agree(checksums, count - 1, a, b, opened)
  checksum.follows_what_it_covers(checksums[count - 1], a, b, opened)
}
