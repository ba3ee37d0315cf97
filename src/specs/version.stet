// The terms that claims use about a version of the file. None of this runs.
part of version

// The file keeps its length, and each byte is its data. The only exceptions are in the checksums
// that cover a change, or that have been given a value.
pub spec fn is_patch(opened: [u8], edits: [Frozen<Edit>], version: Version) -> Bool {
  version.bytes.size == opened.size and every offset in 0..opened.size {
    version.has_refreshed(opened, offset)
      or is_given_or(version.bytes[offset], version.given, offset, data_at(opened, edits, offset))
  }
}

// Whether this byte is that of a value that's given at this offset, or is `data` if none is.
spec fn is_given_or(byte: u8, values: [Frozen<Given>], offset: Int, data: u8?) -> Bool {
  (any each in values { each.byte_at(offset) == byte })
    or (data == byte and every each in values { each.byte_at(offset) is none })
}

// Whether the data says which values are in place, and those lie over it in order, wherever a
// checksum hasn't been refreshed.
pub spec fn Version.has_layers(self, layout: Layout, opened: [u8], edits: [Frozen<Edit>]) -> Bool {
  opaque

  file = data_file(layout, opened, edits)
  values = given_by(edits).value
  @placement.follows(layout, reading.of(layout, file.bytes))
    and are_those_in_place(@given, values, file)
    and @bytes.size == opened.size
    and every offset, byte in @bytes {
      @has_refreshed(opened, offset)
        or byte == (given_at(file, values, offset) else file.bytes[offset])
    }
}

spec fn are_those_in_place(found: [Frozen<Given>], values: [Frozen<Given>], file: File) -> Bool {
  (every each in found { each.is_in_place(file) })
    and (every each in values { found.has(each) or not each.is_in_place(file) })
    and every offset: Int {
      given_at(file, found, offset) == given_at(file, values, offset)
    }
}

// Whether this byte is in a checksum that covers a change.
pub spec fn Version.has_refreshed(self, opened: [u8], offset: Int) -> Bool {
  any each in @placement.checksums {
    each.own.start <= offset < each.own.end and each.covers_a_change(@bytes, opened)
  }
}

// Whether this byte is in a checksum that covers a change, or that has been given a value.
pub spec fn Version.may_hide_data(self, opened: [u8], offset: Int) -> Bool {
  @has_refreshed(opened, offset) or any each in @given { each.byte_at(offset) is not none }
}

// The fields and checksums are where the layout puts them in the final bytes. No checksum covers a
// later one, so each change can be traced back to an edit.
pub spec fn Version.is_laid_out(self, layout: Layout) -> Bool {
  @placement.follows(layout, reading.of(layout, @bytes))
    and are_in_order(@placement.checksums, @bytes.size)
    and are_on_checksums(@given, layout, @bytes)
}

spec fn are_on_checksums(values: [Frozen<Given>], layout: Layout, bytes: [u8]) -> Bool {
  every each in values {
    reading.of(layout, bytes).has_checksum_in(layout, placement.extent(each.span))
  }
}

spec fn are_in_order(checksums: [Checksum], file_size: Int) -> Bool {
  every index, later in checksums {
    later.own.end <= file_size and later.range.end <= file_size and every earlier in 0..index {
      later.own.is_apart_from(checksums[earlier].own)
        and later.own.is_apart_from(checksums[earlier].range)
    }
  }
}

// Each checksum that covers a change is right, and any other that's wrong is flagged.
pub spec fn Version.keeps_checksums(self, opened: [u8]) -> Bool {
  flags_the_wrong(@wrong_checksums, @placement.checksums, @bytes)
    and every each in @placement.checksums {
      each.holds(@bytes) or not each.covers_a_change(@bytes, opened)
    }
}

// Each checksum that's wrong is flagged with its right value, and nothing else is flagged.
spec fn flags_the_wrong(flags: Map<Size, i128>, checksums: [Checksum], bytes: [u8]) -> Bool {
  (every offset, _ in flags {
    any each in checksums { each.own.start == offset }
  })
    and every each in checksums {
      match flags.get(each.own.start) {
        some(value) => not each.holds(bytes) and value == each.right_value(bytes)
        none => each.holds(bytes)
      }
    }
}

// Whether this edit makes data of bytes that are shown already, and leaves the given values showing
// what they did elsewhere.
pub spec fn Version.is_retyped_by(
  self,
  change: Edit,
  layout: Layout,
  opened: [u8],
  edits: [Frozen<Edit>],
) -> Bool {
  opaque

  (at, end) = (change.at, change.at + change.bytes().size)
  file = data_file(layout, opened, edits)
  change.is_data
    and end <= @bytes.size
    and @bytes[at..end] == change.bytes()
    and (every value in change.given.value { value.agrees_with(at, change.bytes()) })
    and given.agree_outside(file, given_by(edits).value, change.given.value, at, end)
}
