// The user's edits, and the data that they leave, which is the file without any checksum's doing.
part specs/edits

import ./given { GivenValues }
import ./span { Span }

// Bytes that the user typed or put back, and where. They're a span of `source`, so that a field
// that's put back, however large, shares its bytes with the opened file.
pub data Edit {
  at: Size,
  source: Frozen<List<u8>>,
  span: Span,
  // Otherwise they're a value for a checksum.
  is_data: Bool,
  // All the values that checksums have been given, as this edit leaves them.
  given: GivenValues,
} where span.end <= source.size

pub fn Edit.bytes(self) -> [u8] { @source[@span.start..@span.end] }

pub fn given_by(edits: [Frozen<Edit>]) -> GivenValues {
  if edits.last() is some(last) { last.given } else { Frozen.of([]) }
}

// Returns the bytes that are in this span when no checksum is.
pub fn data_in(opened: [u8], edits: [Frozen<Edit>], span: Span) -> List<u8> {
  claim is_data(result, opened, edits, span)

  var bytes = copy opened[span.start..span.end]
  for typed in edits {
    (start, end) = (max(typed.at, span.start), min(typed.at + typed.bytes().size, span.end))
    if not typed.is_data or start >= end { continue }
    written = typed.bytes()[start - typed.at..end - typed.at]
    bytes[start - span.start..end - span.start].copy_from(written)
  }

  bytes
}
