// What claims mean by the data. None of this runs.
part of edits

// The byte that's at this offset when no checksum is.
pub spec fn data_at(opened: [u8], edits: [Frozen<Edit>], offset: Int) -> u8? {
  last_written(edits, offset) else opened.get(offset)
}

// The last byte that any edit wrote at this offset as data.
spec fn last_written(edits: [Frozen<Edit>], offset: Int) -> u8? {
  last = try edits.last()
  if last.is_data and last.bytes().get(offset - last.at) is some(byte) { return byte }
  last_written(edits[..edits.size - 1], offset)
}

// The whole file as it is when no checksum is shown.
pub spec fn all_data(opened: [u8], edits: [Frozen<Edit>]) -> [u8] {
  claim result.size == opened.size
  claim every offset, byte in result { data_at(opened, edits, offset) == byte }

  range_list(0, opened.size).map(offset => last_written(edits, offset) else opened[offset])
}

pub spec fn data_file(layout: Layout, opened: [u8], edits: [Frozen<Edit>]) -> File {
  File { layout, bytes: all_data(opened, edits) }
}
