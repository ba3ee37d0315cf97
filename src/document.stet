// The file that's being edited, kept as the bytes that were opened and the edits made since.
part mending, specs/document, proofs/document

import ./bits { Bits }
import ./changes
import ./checksum { Checksum }
import ./edits { Edit, all_data, data_at, data_in, given_by }
import ./given { Given }
import ./layout { Layout }
import ./number { Format }
import ./placement { ChecksumId, Placement, Row }
import ./reading { Extent }
import ./span { Span }
import ./version { Version, in_place, is_patch, replay }

pub type Document {
  pub readonly opened: Frozen<List<u8>>,
  pub readonly current: Frozen<Version>,
  layout: Frozen<Layout>,
  edits: List<Frozen<Edit>> = [],
  undone: List<Frozen<Edit>> = [],
  // What the file held when it was opened, and after each edit that's made or undone.
  history: ProofOnly<List<List<u8>>>,
}
  claim is_patch(@opened.value, @edits, @current.value)
  claim @current.value.has_layers(@layout.value, @opened.value, @edits)
  claim @current.value.is_laid_out(@layout.value)
  claim identical(
    @current.placement,
    placement.place(@layout.value, all_data(@opened.value, @edits)),
  )
  claim @current.given == in_place(@layout.value, @current.placement, given_by(@edits).value)
  claim @current.value.keeps_checksums(@opened.value)
  claim @current.changes == changes.between(@opened.value, @current.bytes)
  claim @history.size == @edits.size + @undone.size + 1 and @current.bytes == @history[@edits.size]
  claim @edits.size + @undone.size <= Size.max_items() and every count, bytes in @history {
    bytes == replay(@layout.value, @opened.value, (@edits + @undone.reversed())[..count]).bytes
  }
  claim every method { @opened == old @opened and @layout == old @layout }

pub table Refusal | message: Str {
  past_end        | "That runs past the end of the file, which can't grow."
  checksum        | "That checksum follows the bytes that you changed, so it can't be set."
}

pub fn Document.new(take opened: List<u8>, take layout: Layout = Layout {}) -> Document {
  // Opening a file changes nothing, even if its checksums are wrong.
  claim result.current.bytes == old opened
  claim result.opened.value == old opened and result.layout.value == old layout
  claim result.edits.is_empty() and result.undone.is_empty()

  current = Frozen.of(replay(layout, opened, []))
  Document {
    opened: Frozen.of(opened),
    layout: Frozen.of(layout),
    current,
    history: proof_only([current.bytes]),
  }
}

// What must never be lost, whatever the checksums have done.
pub proof fn data_is_kept(document: Document, offset: Size) {
  spec bytes = document.current.bytes

  require offset < bytes.size

  claim data_at(document.opened.value, document.edits, offset) == bytes[offset]
    or reading.of(document.layout.value, bytes).is_in_checksum(document.layout.value, offset)
    or document.current.value.has_refreshed(document.opened.value, offset)
}

// Overwrites the data that starts at this offset.
pub fn Document.write(edit self, at: Size, bytes: [u8]) {
  claim if succeeds { @current.bytes[at..at + bytes.size] == bytes }

  // They're the data there too, so they stay when a checksum moves off them.
  claim if succeeds {
    every index, byte in bytes { data_at(@opened.value, @edits, at + index) == byte }
  }

  claim if fails { identical(self, old self) }

  // An edit is refused only if it runs past the end, or if a checksum would overwrite it.
  claim (fails :past_end) == (at + bytes.size > @opened.size)
  claim if fails and at + bytes.size <= @opened.size {
    @overwrites(@mend_and_replay(@edit_of_bytes(at, bytes, none)).1, at, bytes)
  }

  // Typing what's shown is never refused, even over a checksum that hides other data, and changes
  // nothing that's shown.
  claim if at + bytes.size <= @opened.size and (old @current.bytes)[at..at + bytes.size] == bytes {
    succeeds and @current.bytes == old @current.bytes
  }

  // Typing what's already there isn't an edit, unless a checksum was hiding other data.
  claim if (old self).has_as_data(at, bytes) {
    succeeds and identical(self, old self)
  } else if succeeds {
    @is_one_edit_after(old self, at, at + bytes.size) and @has_added(old self, at, bytes, true)
  }

  claim @keeps_right_checksums(old @current.bytes)

  if bytes.size > @opened.size - at { fail Refusal.past_end }

  span = Span { start: at, end: at + bytes.size }
  if @bytes_in(span) == bytes and data_in(@opened.value, @edits, span) == bytes { return }
  @apply(@edit_of_bytes(at, bytes, none))
}

// Gives these bytes to the value that's at this offset. They're data, unless that's a checksum.
pub fn Document.set(edit self, at: Size, bytes: [u8]) {
  spec end = at + bytes.size
  claim if succeeds { @current.bytes[at..end] == bytes } else { identical(self, old self) }
  claim identical(self, old self)
    or (@is_one_edit_after(old self, at, end)
      and @has_added(old self, at, bytes, not (old self).has_checksum_in(at, end)))

  // Data is refused as it is in the grid, and a checksum's value only if it would be overwritten.
  claim if not (old self).has_checksum_in(at, end) {
    Document.write(_, at, bytes) called and fails == (Document.write failed _)
  } else if (old @current.bytes)[at..end] == bytes {
    succeeds and identical(self, old self)
  } else if fails {
    @overwrites(
      @mend_and_replay(@edit_of_bytes(at, bytes, @checksum_in(Span { start: at, end }))).1,
      at,
      bytes,
    )
  }

  claim @keeps_right_checksums(old @current.bytes)

  span = Span { start: at, end: at + bytes.size }
  checksum = @checksum_in(span) else return @write(at, bytes)
  if @bytes_in(span) != bytes { @apply(@edit_of_bytes(at, bytes, checksum)) }
}

// Gives a value the bytes that were in its place on opening. Returns false if it has them already.
pub fn Document.put_back(edit self, span: Span) -> Bool {
  spec wanted = (old @opened)[span.start..span.end]
  claim if succeeds { @current.bytes[span.start..span.end] == wanted }
  claim if (old @current.bytes)[span.start..span.end] == wanted {
    succeeds and not result and identical(self, old self)
  } else if succeeds {
    result and @is_one_edit_after(old self, span.start, span.end)
  } else {
    identical(self, old self)
  }

  // It's refused only if a checksum would overwrite it.
  claim if fails {
    change = @edit_of_span(span.start, @opened, span, @checksum_in(span))
    @overwrites(@mend_and_replay(change).1, span.start, wanted)
  }

  // It's data, unless it's a checksum's value.
  claim if succeeds and result {
    @has_added(old self, span.start, wanted, not (old self).has_checksum_in(span.start, span.end))
  }

  claim @keeps_right_checksums(old @current.bytes)

  if @bytes_in(span) == @opened[span.start..span.end] { return false }
  @apply(@edit_of_span(span.start, @opened, span, @checksum_in(span)))
  true
}

// Gives one part of the number at this offset the value that it had on opening, and leaves the
// other bits as they are. Returns false if it has that value already.
pub fn Document.put_back_part(edit self, at: Size, format: Format, bits: Bits) -> Bool {
  spec end = at + format.width
  spec wanted = bits.value_of(format.value_of((old @opened)[at..end]))
  spec before = format.value_of((old @current.bytes)[at..end])
  claim if succeeds {
    whole = format.value_of(@current.bytes[at..end])
    bits.value_of(whole) == wanted and bits.are_only_difference(before, whole)
  }

  claim if bits.value_of(before) == wanted {
    succeeds and not result and identical(self, old self)
  } else if succeeds {
    result and @is_one_edit_after(old self, at, end)
  } else {
    Document.write failed _ and identical(self, old self)
  }

  claim @keeps_right_checksums(old @current.bytes)

  value = bits.decode_in(format, @opened[at..at + format.width])
  present = @current.bytes[at..at + format.width]
  if bits.decode_in(format, present) == value { return false }

  bytes =
    bits.encode_in(value, format, present) else panic("a value that was read from a part fits it")
  @write(at, bytes)
  true
}

fn Document.edit_of_bytes(self, at: Size, bytes: [u8], checksum: ChecksumId?) -> Edit {
  @edit_of_span(at, Frozen.of(copy bytes), Span { start: 0, end: bytes.size }, checksum)
}

// Returns the edit that would write this span of `source` at an offset. `checksum` names the one
// that the bytes are for, unless they're data.
fn Document.edit_of_span(
  self,
  at: Size,
  source: Frozen<List<u8>>,
  source_span: Span,
  checksum: ChecksumId?,
) -> Edit {
  require at + source_span.end - source_span.start <= @opened.size

  claim result.at == at and result.source == source and result.source_span == source_span
  claim result.is_data == (checksum is none)
  claim if checksum is none
      or checksum
        == @checksum_in(Span { start: at, end: at + source_span.end - source_span.start }) {
    @shows_its_bytes(result)
  }

  claim if checksum is none and @current.bytes[at..at + result.bytes().size] == result.bytes() {
    @is_retyped_by(result)
  }

  bytes = source[source_span.start..source_span.end]
  var values = given.after_writing(given_by(@edits), @current.given, at, bytes)
  if checksum is some(id) {
    values.edit_value(all => all.push(Frozen.of(Given {
      checksum: id,
      span: Span { start: at, end: at + bytes.size },
      bytes,
    })))
  }

  Edit { at, source, source_span, is_data: checksum is none, given: values }
}

// Adds an edit to the history, unless a checksum would overwrite any of its bytes.
fn Document.apply(edit self, change: Edit) {
  spec end = change.at + change.bytes().size
  proved require @shows_its_bytes(change)
  claim if succeeds {
    @current.bytes[change.at..end] == change.bytes()
      and @is_one_edit_after(old self, change.at, end)
      and @has_added(old self, change.at, change.bytes(), change.is_data)
  } else {
    fails :checksum
      and identical(self, old self)
      and @overwrites(@mend_and_replay(change).1, change.at, change.bytes())
  }

  claim if (old self).is_retyped_by(change) { succeeds and @current.bytes == old @current.bytes }
  claim @keeps_right_checksums(old @current.bytes)

  (at, bytes) = (change.at, change.bytes())
  (last, next) = @mend_and_replay(change)
  if next.bytes[at..at + bytes.size] != bytes {
    proof only_checksums_overwrite(self, change, last, next)
    fail Refusal.checksum
  }

  @edits.push(Frozen.of(last))
  @current = Frozen.of(next)
  @undone.clear()
  @history = proof_only(@history[..@edits.size] + [@current.bytes])
}

// Takes back the last edit, and returns where it was. Returns none if there isn't one.
pub fn Document.undo(edit self) -> Size? {
  claim @history == old @history
  claim if (old @edits).last() is some(last) {
    result == last.at
      and old @edits == @edits + [last]
      and @current.bytes == @history[old @edits.size - 1]
  } else {
    result is none and identical(self, old self)
  }

  last = try @edits.pop()
  @undone.push(last)
  @current = Frozen.of(replay(@layout.value, @opened.value, @edits))
  last.at
}

// Makes the last edit that was undone again, and returns where. Returns none if there isn't one.
pub fn Document.redo(edit self) -> Size? {
  claim @history == old @history
  claim if (old @undone).last() is some(last) {
    result == last.at
      and @edits == old @edits + [last]
      and @current.bytes == @history[old @edits.size + 1]
  } else {
    result is none and identical(self, old self)
  }

  last = try @undone.pop()
  @edits.push(last)
  @current = Frozen.of(replay(@layout.value, @opened.value, @edits))
  last.at
}

pub fn Document.bytes_in(self, span: Span) -> [u8] { @current.bytes[span.start..span.end] }

pub fn Document.is_changed(self, offset: Size) -> Bool { @current.bytes[offset] != @opened[offset] }

pub fn Document.row_at(self, offset: Size) -> Size? {
  @current.placement.row_at(@layout.value, offset)
}

pub fn Document.row(self, index: Size) -> Row {
  claim result.shows(@layout.value, reading.of(@layout.value, @current.bytes), index)

  proof placement.row_shows_its_value(
    @current.placement,
    reading.of(@layout.value, @current.bytes),
    @layout.value,
    @opened.size,
    index,
  )
  @current.placement.row(@layout.value, @opened.size, index)
}

fn Document.checksum_in(self, span: Span) -> ChecksumId? {
  claim (result is not none) == @has_checksum_in(span.start, span.end)

  proof placement.checksum_is_found(@current.placement, @layout.value, @current.bytes, span)
  @current.placement.checksum_in(@layout.value, span)
}

// Returns the value that this row should have, if it's a checksum that's wrong.
pub fn Document.correction(self, row: Row) -> i128? {
  claim every each in @current.placement.checksums {
    each.own != row.span or match result {
      some(value) => not each.holds(@current.bytes) and value == each.right_value(@current.bytes)
      none => each.holds(@current.bytes)
    }
  }

  @current.wrong_checksums.get(row.span.start)
}
