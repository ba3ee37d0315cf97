// The file that's being edited, kept as the bytes that were opened and the edits made since.
//
// Checksums aren't among those edits, but are worked out again after each one. A changed count can
// move a checksum onto other bytes, and this is what brings them back when it moves off again.
import ./changes { Change }
import ./layout { Layout }
import ./placement { Placement, Row }
import ./span { Span }

// Bytes that the user typed, and where.
pub data Edit { at: Size, bytes: List<u8> }

// What the file looks like after some edits.
pub data Version {
  bytes: List<u8>,
  changes: List<Change>,
  placement: Placement,
  // The offset of each checksum that's wrong, and the value that it should have.
  wrong_checksums: Map<Size, i128>,
}

pub type Document {
  pub readonly opened: Frozen<List<u8>>,
  pub readonly current: Frozen<Version>,
  layout: Frozen<Layout>,
  edits: List<Edit> = [],
  undone: List<Edit> = [],
}
  claim is_patch(@opened.value, @edits, @current.value)
  claim @current.changes == changes.between(@opened.value, @current.bytes)
  claim every method { @opened == old @opened }

// The file keeps its length, and every byte is as it was unless it's edited or in a checksum.
spec fn is_patch(opened: [u8], edits: [Edit], version: Version) -> Bool {
  version.bytes.size == opened.size and every offset in 0..opened.size {
    version.bytes[offset] == opened[offset]
      or is_edited(edits, offset)
      or any each in version.placement.checksums { each.own.start <= offset < each.own.end }
  }
}

spec fn is_edited(edits: [Edit], offset: Int) -> Bool {
  any typed in edits { typed.at <= offset < typed.at + typed.bytes.size }
}

pub table Refusal | message: Str {
  past_end        | "That runs past the end of the file, which can't grow."
  checksum        | "That checksum follows the bytes that you changed, so it can't be set."
}

pub fn Document.new(take opened: List<u8>, take layout: Layout = Layout {}) -> Document {
  // Opening a file changes nothing, even if its checksums are wrong.
  claim result.current.bytes == old opened

  current = Frozen.of(replay(layout, opened, []))
  Document { opened: Frozen.of(opened), layout: Frozen.of(layout), current }
}

// Overwrites the bytes that start at this offset.
pub fn Document.write(edit self, at: Size, bytes: [u8]) {
  claim if succeeds { @current.bytes[at..at + bytes.size] == bytes }
  claim @edits == old @edits or @edits == old @edits + [Edit { at, bytes }]
  claim if fails { identical(self, old self) }

  if bytes.size > @opened.size - at { fail Refusal.past_end }
  if @current.bytes[at..at + bytes.size] == bytes { return }

  edits = @edits + [Edit { at, bytes }]
  next = replay(@layout.value, @opened.value, edits)
  if next.bytes[at..at + bytes.size] != bytes { fail Refusal.checksum }

  @edits = edits
  @current = Frozen.of(next)
  @undone.clear()
}

// Takes back the last edit, and returns where it was. Returns none if there isn't one.
pub fn Document.undo(edit self) -> Size? {
  last = try @edits.pop()
  @undone.push(last)
  @current = Frozen.of(replay(@layout.value, @opened.value, @edits))
  last.at
}

// Makes the last edit that was undone again, and returns where. Returns none if there isn't one.
pub fn Document.redo(edit self) -> Size? {
  last = try @undone.pop()
  @edits.push(last)
  @current = Frozen.of(replay(@layout.value, @opened.value, @edits))
  last.at
}

pub fn Document.is_changed(self, offset: Size) -> Bool { @current.bytes[offset] != @opened[offset] }

pub fn Document.row(self, index: Size) -> Row {
  @current.placement.row(@layout.value, @opened.size, index)
}

// Returns the value that this row should have, if it's a checksum that's wrong.
pub fn Document.correction(self, row: Row) -> i128? { @current.wrong_checksums.get(row.span.start) }

pub fn Document.bytes_in(self, span: Span) -> [u8] { @current.bytes[span.start..span.end] }

fn replay(layout: Layout, opened: [u8], edits: [Edit]) -> Version {
  claim is_patch(opened, edits, result)
  claim result.changes == changes.between(opened, result.bytes)
  claim if edits.is_empty() { result.bytes == opened }

  var bytes = copy opened
  for typed in edits {
    for index, byte in typed.bytes { bytes[typed.at + index] = byte }
  }

  // No checksum is a count, so refreshing them moves nothing.
  placed = placement.place(layout, bytes)
  for each in placed.checksums { each.refresh(edit bytes, opened) }

  wrong = placed.checksums.filter(each => not each.is_right(bytes))
  Version {
    changes: changes.between(opened, bytes),
    wrong_checksums: Map.of(wrong, each => (each.own.start, each.expected(bytes))),
    placement: placed,
    bytes,
  }
}
