// The user's edits, and the data that they leave, over which the checksums are shown.
part specs/edits

import ./given { GivenValues }
import ./layout { Layout }
import ./reading { File }
import ./span { Span }

// Bytes that the user typed, pasted, set or put back.
pub data Edit {
  // Where they go in the file.
  at: Size,
  // They're kept as a span of a list that can be shared, so that putting back a field, however
  // large, copies nothing from the opened file.
  source: Frozen<List<u8>>,
  source_span: Span,
  // Otherwise they're a value for a checksum.
  is_data: Bool,
  // All the values that checksums have been given, as this edit leaves them.
  given: GivenValues,
} where source_span.end <= source.size

pub fn Edit.bytes(self) -> [u8] { @source[@source_span.start..@source_span.end] }

// Returns the values that checksums have been given, once all these edits are made.
pub fn given_by(edits: [Frozen<Edit>]) -> GivenValues {
  if edits.last() is some(last) { last.given } else { Frozen.of([]) }
}

// Returns the bytes that are in this span when no checksum is.
pub fn data_in(opened: [u8], edits: [Frozen<Edit>], span: Span) -> List<u8> {
  claim result.size == span.end - span.start and every offset in span.start..span.end {
    data_at(opened, edits, offset) == result[offset - span.start]
  }

  var bytes = copy opened[span.start..span.end]
  for change in edits {
    (start, end) = (max(change.at, span.start), min(change.at + change.bytes().size, span.end))
    if not change.is_data or start >= end { continue }
    written = change.bytes()[start - change.at..end - change.at]
    bytes[start - span.start..end - span.start].copy_from(written)
  }

  bytes
}
