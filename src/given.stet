// A value that's given to a checksum belongs to that checksum, and not to the data that it sits on.
import ./placement { ChecksumId }
import ./reading { File }
import ./span { Span }

// It's shown only while this checksum is in `span`.
pub data Given { checksum: ChecksumId, span: Span, bytes: List<u8> }
  where bytes.size == span.end - span.start

// Each edit keeps these, and shares them with the one before as far as it can.
pub type GivenValues = Frozen<List<Frozen<Given>>>

pub spec fn Given.byte_at(self, offset: Int) -> u8? { @bytes.get(offset - @span.start) }

pub spec fn Given.is_in_place(self, file: File) -> Bool { @checksum.is_at(@span, file) }

// The byte that these values put at an offset of the file, where a later one hides an earlier.
pub spec fn given_at(file: File, values: [Frozen<Given>], offset: Int) -> u8? {
  claim result is none
    or any each in values { each.is_in_place(file) and each.byte_at(offset) == result }

  last = try values.last()
  if last.is_in_place(file) and last.byte_at(offset) is some(byte) { return byte }
  given_at(file, values[..values.size - 1], offset)
}

// Whether two lists of values put the same bytes everywhere but from `start` up to `end`.
pub spec fn agree_outside(
  file: File,
  a: [Frozen<Given>],
  b: [Frozen<Given>],
  start: Int,
  end: Int,
) -> Bool {
  every offset: Int {
    start <= offset < end or given_at(file, a, offset) == given_at(file, b, offset)
  }
}

// Whether writing these bytes would leave this value as it is.
pub fn Given.agrees_with(self, at: Size, bytes: [u8]) -> Bool {
  every index, byte in @bytes { (bytes.get(@span.start + index - at) else byte) == byte }
}

// Returns the values that are left once these bytes are written. Other bytes end a value, unless
// they're over just some of one that's in place, whose other bytes mustn't change on the screen.
pub fn after_writing(
  values: GivenValues,
  in_place: [Frozen<Given>],
  at: Size,
  bytes: [u8],
) -> GivenValues {
  claim every each in result.value { each.agrees_with(at, bytes) }
  claim every file: File {
    if every each in values { in_place.has(each) or not each.is_in_place(file) } {
      agree_outside(file, values.value, result.value, at, at + bytes.size)
    }
  }

  if values.all(each => each.agrees_with(at, bytes)) { return values }

  Frozen.of(values.filter_map(each => {
    if each.agrees_with(at, bytes) { return each }

    is_all_written = at <= each.span.start and each.span.end <= at + bytes.size
    if is_all_written or not in_place.has(each) { return none }

    mixed = List.filled_by(each.bytes.size, index => {
      bytes.get(each.span.start + index - at) else each.bytes[index]
    })

    Frozen.of(Given { ..each.value, bytes: mixed })
  }))
}
