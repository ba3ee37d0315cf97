// What claims mean by the data. None of this runs.
part of edits

// The byte that's at this offset when no checksum is.
pub spec fn data_at(opened: [u8], edits: [Frozen<Edit>], offset: Int) -> u8? {
  last_typed(edits, offset) else opened.get(offset)
}

spec fn last_typed(edits: [Frozen<Edit>], offset: Int) -> u8? {
  last = try edits.last()
  if last.is_data and last.bytes().get(offset - last.at) is some(byte) { return byte }
  last_typed(edits[..edits.size - 1], offset)
}

pub spec fn all_data(opened: [u8], edits: [Frozen<Edit>]) -> [u8] {
  claim result.size == opened.size
  claim every offset, byte in result { data_at(opened, edits, offset) == byte }

  range_list(0, opened.size).map(offset => last_typed(edits, offset) else opened[offset])
}

spec fn is_data(bytes: [u8], opened: [u8], edits: [Frozen<Edit>], span: Span) -> Bool {
  bytes.size == span.end - span.start and every offset in span.start..span.end {
    data_at(opened, edits, offset) == bytes[offset - span.start]
  }
}
