// The file that's being edited, kept as the bytes that were opened and the edits made since.
import ./changes { Change }
import ./layout { Layout }
import ./placement { Placement, Row, Span }

// Bytes that the user typed, and where.
pub data Edit { at: Size, bytes: List<u8> }

// What the file looks like after some edits.
pub data Version { bytes: List<u8>, changes: List<Change>, placement: Placement }

pub type Document {
  pub readonly opened: Frozen<List<u8>>,
  pub readonly current: Frozen<Version>,
  layout: Frozen<Layout>,
  edits: List<Edit> = [],
  undone: List<Edit> = [],
}

pub table Refusal | message: Str {
  past_end        | "That runs past the end of the file, which can't grow."
}

pub fn Document.new(take opened: List<u8>, take layout: Layout = Layout {}) -> Document {
  current = Frozen.of(replay(layout, opened, []))
  Document { opened: Frozen.of(opened), layout: Frozen.of(layout), current }
}

// Overwrites the bytes that start at this offset.
pub fn Document.write(edit self, at: Size, bytes: [u8]) {
  if bytes.size > @opened.size - at { fail Refusal.past_end }
  if @current.bytes[at..at + bytes.size] == bytes { return }

  @edits.push(Edit { at, bytes })
  @undone.clear()
  @current = Frozen.of(replay(@layout.value, @opened.value, @edits))
}

// Takes back the last edit, and returns where it was. Returns none if there isn't one.
pub fn Document.undo(edit self) -> Size? {
  last = try @edits.pop()
  @undone.push(last)
  @current = Frozen.of(replay(@layout.value, @opened.value, @edits))
  last.at
}

// Makes the last edit that was undone again, and returns where. Returns none if there isn't one.
pub fn Document.redo(edit self) -> Size? {
  last = try @undone.pop()
  @edits.push(last)
  @current = Frozen.of(replay(@layout.value, @opened.value, @edits))
  last.at
}

pub fn Document.is_changed(self, offset: Size) -> Bool { @current.bytes[offset] != @opened[offset] }

pub fn Document.row(self, index: Size) -> Row {
  @current.placement.row(@layout.value, @opened.size, index)
}

pub fn Document.bytes_in(self, span: Span) -> [u8] { @current.bytes[span.start..span.end] }

fn replay(layout: Layout, opened: [u8], edits: [Edit]) -> Version {
  var bytes = copy opened
  for typed in edits {
    for index, byte in typed.bytes { bytes[typed.at + index] = byte }
  }

  Version {
    changes: changes.between(opened, bytes),
    placement: placement.place(layout, bytes),
    bytes,
  }
}
