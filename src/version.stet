// Replays the edits, to work out what the file holds.
//
// What's shown has three layers: the data, then the values that were given to the checksums that
// are in place, and then the right value of each checksum that covers a change. Writing that last
// layer is called refreshing. The top two are worked out again after each edit, which is what
// brings the data back when a count moves a checksum off it.
part specs/version, proofs/version, proofs/retyping

import ./changes { Change }
import ./checksum { Checksum }
import ./edits { Edit, all_data, data_at, data_file, data_in, given_by }
import ./given { Given, given_at }
import ./layout { Layout }
import ./placement { Placement }
import ./reading { File }
import ./span { Span }

// What the file looks like after some edits.
pub data Version {
  bytes: List<u8>,
  changes: List<Change>,
  placement: Placement,
  // The given values whose checksums are in place.
  given: List<Frozen<Given>>,
  // The offset of each checksum that's wrong, and the value that it should have.
  wrong_checksums: Map<Size, i128>,
}

pub fn replay(layout: Layout, opened: [u8], edits: [Frozen<Edit>]) -> Version {
  claim is_patch(opened, edits, result)
  claim result.has_layers(layout, opened, edits)
  claim result.changes == changes.between(opened, result.bytes)
  claim result.is_laid_out(layout) and result.keeps_checksums(opened)

  claim identical(result.placement, placement.place(layout, all_data(opened, edits)))
  claim result.given == in_place(layout, result.placement, given_by(edits).value)

  // With no edits, or once every byte has been typed back, the checksums are as they were too,
  // unless they've been given other values.
  claim if every offset in 0..opened.size {
    data_at(opened, edits, offset) == opened[offset] and every each in result.given {
      (each.byte_at(offset) else opened[offset]) == opened[offset]
    }
  } {
    result.bytes == opened
  }

  var bytes = data_in(opened, edits, Span { start: 0, end: opened.size })

  // No checksum is a count, so writing them moves nothing.
  placed = placement.place(layout, bytes)
  spec data = bytes
  prove data == all_data(opened, edits)
  proof placed_in_order(placed, layout, bytes)
  values = in_place(layout, placed, given_by(edits).value)
  prove every each in values {
    reading.of(layout, data).has_checksum_in(layout, placement.extent(each.span))
  }

  spec file = data_file(layout, opened, edits)
  prove are_those_in_place(values, given_by(edits).value, file)
  for done, each in values {
    invariant bytes.size == data.size and every offset in 0..bytes.size {
      is_given_or(bytes[offset], values[..done], offset, data[offset])
        and bytes[offset] == (given_at(file, values[..done], offset) else data[offset])
    }

    bytes[each.span.start..each.span.end].copy_from(each.bytes)
  }

  spec as_given = bytes
  proof reading.ignores_checksums(layout, data, as_given)
  for done, each in placed.checksums {
    // No later checksum lies in an earlier one's range, so those that are done stay right.
    invariant are_refreshed(placed.checksums, done, bytes, as_given, opened)

    spec before = bytes
    each.refresh(edit bytes, opened)
    proof one_more_refresh(placed.checksums, done, before, bytes, as_given, opened)
  }

  proof nothing_moved(placed, layout, bytes, as_given, opened)
  Version {
    changes: changes.between(opened, bytes),
    wrong_checksums: find_wrong(placed.checksums, bytes),
    placement: placed,
    given: values,
    bytes,
  }
}

// Returns those of these values whose checksums are where they were given them.
pub fn in_place(layout: Layout, placed: Placement, values: [Frozen<Given>]) -> List<Frozen<Given>> {
  claim every each in result {
    values.has(each) and placed.checksum_in(layout, each.span) == each.checksum
  }

  claim every each in values {
    placed.checksum_in(layout, each.span) != each.checksum or result.has(each)
  }

  claim every file: File {
    if file.layout == layout and placed.is_of(file) { are_those_in_place(result, values, file) }
  }

  var found = List<Frozen<Given>>()
  for done, each in values {
    invariant every file: File {
      if file.layout == layout and placed.is_of(file) {
        are_those_in_place(found, values[..done], file)
      }
    }

    is_there = placed.checksum_in(layout, each.span) == each.checksum
    prove every file: File {
      if file.layout == layout and placed.is_of(file) { is_there == each.is_in_place(file) }
    } by {
      placement.checksum_is_known(placed, file, each.span, each.checksum)
    }

    if is_there { found.push(each) }
  }

  found
}

fn find_wrong(checksums: [Checksum], bytes: [u8]) -> Map<Size, i128> {
  proved require are_in_order(checksums, bytes.size)
  claim flags_the_wrong(result, checksums, bytes)

  wrong = checksums.filter(each => not each.is_right(bytes))
  Map.of(wrong, each => (each.own.start, each.expected(bytes)))
}
