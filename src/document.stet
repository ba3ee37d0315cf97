// The file that's being edited, kept as the bytes that were opened and the edits made since.
//
// What's shown has three layers: the data, then the values that were given to the checksums that
// are in place, and then each checksum that covers a change. The top two are worked out again after
// each edit, which is what brings the data back when a count moves a checksum off it.
part proofs/document

import ./bits { Bits }
import ./changes { Change }
import ./checksum { Checksum }
import ./given { Given, GivenValues }
import ./layout { Layout }
import ./number { Format }
import ./placement { Placement, Row }
import ./reading
import ./span { Span }

// Bytes that the user typed or put back, and where. They're a span of `source`, so that a field
// that's put back, however large, shares its bytes with the opened file.
pub data Edit {
  at: Size,
  source: Frozen<List<u8>>,
  span: Span,
  // Otherwise they're a value for a checksum.
  is_data: Bool,
  // All the values that checksums have been given, as this edit leaves them.
  given: GivenValues,
} where span.end <= source.size

fn given_by(edits: [Frozen<Edit>]) -> GivenValues {
  if edits.last() is some(last) { last.given } else { Frozen.of([]) }
}

fn Edit.bytes(self) -> [u8] { @source[@span.start..@span.end] }

// What the file looks like after some edits.
pub data Version {
  bytes: List<u8>,
  changes: List<Change>,
  placement: Placement,
  // The given values whose checksums are in place.
  given: List<Frozen<Given>>,
  // The offset of each checksum that's wrong, and the value that it should have.
  wrong_checksums: Map<Size, i128>,
}

pub type Document {
  pub readonly opened: Frozen<List<u8>>,
  pub readonly current: Frozen<Version>,
  layout: Frozen<Layout>,
  edits: List<Frozen<Edit>> = [],
  undone: List<Frozen<Edit>> = [],
  // What the file held when it was opened, and after each edit that's made or undone.
  history: ProofOnly<List<List<u8>>>,
}
  claim is_patch(@opened.value, @edits, @current.value)
  claim @current.value.is_laid_out(@layout.value)
  claim @current.value.keeps_checksums(@opened.value)
  claim @current.changes == changes.between(@opened.value, @current.bytes)
  claim @history.size == @edits.size + @undone.size + 1 and @current.bytes == @history[@edits.size]
  claim @edits.size + @undone.size <= Size.max_items() and every count, bytes in @history {
    bytes == replay(@layout.value, @opened.value, (@edits + @undone.reversed())[..count]).bytes
  }
  claim every method { @opened == old @opened and @layout == old @layout }

// The file keeps its length, and each byte is the last one that was typed there, or else as it was
// opened. The only exceptions are in the checksums that cover a change.
spec fn is_patch(opened: [u8], edits: [Frozen<Edit>], version: Version) -> Bool {
  version.bytes.size == opened.size and every offset in 0..opened.size {
    version.bytes[offset] == (last_typed(edits, offset) else opened[offset])
      or version.has_refreshed(opened, offset)
  }
}

// The byte that's at this offset when no checksum is.
spec fn data_at(opened: [u8], edits: [Frozen<Edit>], offset: Int) -> u8? {
  last_typed(edits, offset) else opened.get(offset)
}

spec fn last_typed(edits: [Frozen<Edit>], offset: Int) -> u8? {
  last = try edits.last()
  if last.is_data and last.bytes().get(offset - last.at) is some(byte) { return byte }
  last_typed(edits[..edits.size - 1], offset)
}

// Whether this byte is in a checksum that covers a change.
pub spec fn Version.has_refreshed(self, opened: [u8], offset: Int) -> Bool {
  any each in @placement.checksums {
    each.own.start <= offset < each.own.end and each.covers_a_change(@bytes, opened)
  }
}

// The fields and checksums are where the layout puts them in the final bytes. No checksum covers a
// later one, so each change can be traced back to an edit.
spec fn Version.is_laid_out(self, layout: Layout) -> Bool {
  @placement.follows(layout, reading.of(layout, @bytes))
    and are_in_order(@placement.checksums, @bytes.size)
}

spec fn are_in_order(checksums: [Checksum], file_size: Int) -> Bool {
  every index, later in checksums {
    later.own.end <= file_size and later.range.end <= file_size and every earlier in 0..index {
      later.own.is_apart_from(checksums[earlier].own)
        and later.own.is_apart_from(checksums[earlier].range)
    }
  }
}

// Each checksum that covers a change is right, and any other that's wrong is flagged.
spec fn Version.keeps_checksums(self, opened: [u8]) -> Bool {
  flags_the_wrong(@wrong_checksums, @placement.checksums, @bytes)
    and every each in @placement.checksums {
      each.holds(@bytes) or not each.covers_a_change(@bytes, opened)
    }
}

// Each checksum that's wrong is flagged with its right value, and nothing else is flagged.
spec fn flags_the_wrong(flags: Map<Size, i128>, checksums: [Checksum], bytes: [u8]) -> Bool {
  (every offset, _ in flags {
    any each in checksums { each.own.start == offset }
  })
    and every each in checksums {
      match flags.get(each.own.start) {
        some(value) => not each.holds(bytes) and value == each.right_value(bytes)
        none => each.holds(bytes)
      }
    }
}

pub table Refusal | message: Str {
  past_end        | "That runs past the end of the file, which can't grow."
  checksum        | "That checksum follows the bytes that you changed, so it can't be set."
}

pub fn Document.new(take opened: List<u8>, take layout: Layout = Layout {}) -> Document {
  // Opening a file changes nothing, even if its checksums are wrong.
  claim result.current.bytes == old opened
  claim result.opened.value == old opened and result.layout.value == old layout
  claim result.edits.is_empty() and result.undone.is_empty()

  current = Frozen.of(replay(layout, opened, []))
  Document {
    opened: Frozen.of(opened),
    layout: Frozen.of(layout),
    current,
    history: proof_only([current.bytes]),
  }
}

// Overwrites the bytes that start at this offset.
pub fn Document.write(edit self, at: Size, bytes: [u8]) {
  claim if succeeds { @current.bytes[at..at + bytes.size] == bytes }

  // They're the data there too, so they stay when a checksum moves off them.
  claim if succeeds {
    every index, byte in bytes { data_at(@opened.value, @edits, at + index) == byte }
  }

  claim @edits == old @edits
    or @edits == old @edits + [Frozen.of((old self).typed(at, bytes, none))]
  claim if fails { identical(self, old self) }

  // An edit is refused only if it runs past the end, or if a checksum would overwrite it.
  claim (fails :past_end) == (at + bytes.size > @opened.size)
  claim if fails and at + bytes.size <= @opened.size {
    next = replay(@layout.value, @opened.value, @edits + [Frozen.of(@typed(at, bytes, none))])
    any index, byte in bytes {
      next.has_refreshed(@opened.value, at + index) and next.bytes[at + index] != byte
    }
  }

  // The rest of the file, with any earlier edits, is left alone apart from its checksums.
  claim every offset in 0..@opened.size {
    at <= offset < at + bytes.size
      or @current.bytes[offset] == (old @current.bytes)[offset]
      or @current.value.has_refreshed(@opened.value, offset)
      or (old @current.value).has_refreshed(@opened.value, offset)
  }

  // Typing what's already there isn't an edit, unless a checksum was hiding other data. Any other
  // edit can be undone, and what was undone before it is dropped.
  claim if (old self).has_as_data(at, bytes) {
    succeeds and identical(self, old self)
  } else if succeeds {
    @edits == old @edits + [Frozen.of((old self).typed(at, bytes, none))]
      and @undone.is_empty()
      and @history == (old @history)[..@edits.size] + [@current.bytes]
  }

  if bytes.size > @opened.size - at { fail Refusal.past_end }

  span = Span { start: at, end: at + bytes.size }
  if @bytes_in(span) == bytes and data_in(@opened.value, @edits, span) == bytes { return }
  @apply(@typed(at, bytes, none))
}

// Gives these bytes to the value that's at this offset. They're data, unless that's a checksum.
pub fn Document.set(edit self, at: Size, bytes: [u8]) {
  span = Span { start: at, end: at + bytes.size }
  checksum = @checksum_in(span) else return @write(at, bytes)
  if @bytes_in(span) != bytes { @apply(@typed(at, bytes, checksum)) }
}

fn Document.checksum_in(self, span: Span) -> Text? {
  @current.placement.checksum_in(@layout.value, span)
}

fn Document.typed(self, at: Size, bytes: [u8], checksum: Text?) -> Edit {
  @new_edit(at, Frozen.of(copy bytes), Span { start: 0, end: bytes.size }, checksum)
}

// `checksum` names the one that the bytes are for, unless they're data.
fn Document.new_edit(
  self,
  at: Size,
  source: Frozen<List<u8>>,
  span: Span,
  checksum: Text?,
) -> Edit {
  bytes = source[span.start..span.end]
  var values = given.after_writing(given_by(@edits), @current.given, at, bytes)
  if checksum is some(name) {
    values.edit_value(all => all.push(Frozen.of(Given { checksum: name, at, bytes })))
  }

  Edit { at, source, span, is_data: checksum is none, given: values }
}

// Whether these bytes are shown at this offset, and no checksum hides others there.
spec fn Document.has_as_data(self, at: Int, bytes: [u8]) -> Bool {
  at + bytes.size <= @opened.size and every index, byte in bytes {
    @current.bytes.get(at + index) == byte and data_at(@opened.value, @edits, at + index) == byte
  }
}

fn Document.apply(edit self, change: Edit) {
  (at, bytes) = (change.at, change.bytes())
  (edits, next) = @preview(change)
  if next.bytes[at..at + bytes.size] != bytes { fail Refusal.checksum }

  @edits = edits
  @current = Frozen.of(next)
  @undone.clear()
  @history = proof_only(@history[..@edits.size] + [@current.bytes])
}

// Returns the edits with this one after them, and what they make of the file. A checksum that it
// would spoil is given its opened value as part of it.
fn Document.preview(self, change: Edit) -> (List<Frozen<Edit>>, Version) {
  var edits = @edits + [Frozen.of(change)]

  // Mending one checksum can take the last change out of another's range, so that takes a turn too.
  loop {
    next = replay(@layout.value, @opened.value, edits)
    spoiled = @spoiled_in(next)
    if spoiled.is_empty() { return (edits, next) }

    mended = spoiled.map(each => {
      checksum = next.placement.checksum_in(@layout.value, each.own) else panic("it has a field")
      Frozen.of(Given {
        checksum,
        at: each.own.start,
        bytes: @opened[each.own.start..each.own.end],
      })
    })

    edits[edits.size - 1].edit_value(last => last.given.edit_value(all => all.extend(mended)))
  }
}

// Returns the checksums that were right on opening and are where they were then, but are wrong in
// `next` though it changes a byte that they cover. Being wrong, they cover just what was opened.
fn Document.spoiled_in(self, next: Version) -> List<Checksum> {
  if next.wrong_checksums.is_empty() { return [] }

  suspects = next.placement.checksums.filter(each => {
    each.covers_a_difference(next.bytes, @current.bytes)
      and next.wrong_checksums.has(each.own.start)
      and each.is_right(@opened.value)
  })

  if suspects.is_empty() { return [] }

  first = placement.place(@layout.value, @opened.value)
  first_checksums = Set.of(first.checksums)
  suspects.filter(each => {
    first_checksums.has(each)
      and first.checksum_in(@layout.value, each.own)
        == next.placement.checksum_in(@layout.value, each.own)
  })
}

// Gives a value the bytes that were in its place on opening. Returns false if it has them already.
pub fn Document.put_back(edit self, span: Span) -> Bool {
  spec wanted = (old @opened)[span.start..span.end]
  claim if succeeds { @current.bytes[span.start..span.end] == wanted }
  claim if (old @current.bytes)[span.start..span.end] == wanted {
    succeeds and not result and identical(self, old self)
  } else if succeeds {
    result and @is_one_edit_after(old self, span.start, span.end)
  } else {
    identical(self, old self)
  }

  // It's refused only if a checksum would overwrite it.
  claim if fails {
    change = @new_edit(span.start, @opened, span, @checksum_in(span))
    next = replay(@layout.value, @opened.value, @edits + [Frozen.of(change)])
    any offset in span.start..span.end {
      next.has_refreshed(@opened.value, offset) and next.bytes[offset] != @opened[offset]
    }
  }

  if @bytes_in(span) == @opened[span.start..span.end] { return false }
  @apply(@new_edit(span.start, @opened, span, @checksum_in(span)))
  true
}

// Does the same for one part of the number at this offset, and leaves its other bits as they are.
pub fn Document.put_back_part(edit self, at: Size, format: Format, bits: Bits) -> Bool {
  spec end = at + format.width
  spec wanted = bits.value_of(format.value_of((old @opened)[at..end]))
  spec before = format.value_of((old @current.bytes)[at..end])
  claim if succeeds {
    whole = format.value_of(@current.bytes[at..end])
    bits.value_of(whole) == wanted and bits.are_only_difference(before, whole)
  }

  claim if bits.value_of(before) == wanted {
    succeeds and not result and identical(self, old self)
  } else if succeeds {
    result and @is_one_edit_after(old self, at, end)
  } else {
    Document.write failed _ and identical(self, old self)
  }

  value = bits.decode(u64(format.decode(@opened[at..at + format.width])))
  present = u64(format.decode(@current.bytes[at..at + format.width]))
  if bits.decode(present) == value { return false }

  whole = bits.encode(value, present) else panic("a value that was read from a part fits it")
  @write(at, format.encode(whole) else panic("a part lies inside its number"))
  true
}

// Whether this row's value reads as it does at the same place in the opened file.
pub spec fn Document.is_as_opened(self, row: Row) -> Bool {
  now = @current.bytes[row.span.start..row.span.end]
  then = @opened[row.span.start..row.span.end]
  if row.kind is some(:number(format)) and row.bits is some(bits) {
    bits.value_of(format.value_of(now)) == bits.value_of(format.value_of(then))
  } else {
    now == then
  }
}

// Whether there's one more step to undo than `earlier` has, which leads back to its bytes, and none
// to redo. Nothing but checksums has changed outside these offsets.
pub spec fn Document.is_one_edit_after(self, earlier: Document, start: Int, end: Int) -> Bool {
  @edits.size == earlier.edits.size + 1
    and @undone.is_empty()
    and @history == earlier.history[..@edits.size] + [@current.bytes]
    and every offset in 0..@opened.size {
      start <= offset < end
        or @current.bytes.get(offset) == earlier.current.bytes.get(offset)
        or @current.value.has_refreshed(@opened.value, offset)
        or earlier.current.value.has_refreshed(@opened.value, offset)
    }
}

// Takes back the last edit, and returns where it was. Returns none if there isn't one.
pub fn Document.undo(edit self) -> Size? {
  claim @history == old @history
  claim if (old @edits).last() is some(last) {
    result == last.at
      and old @edits == @edits + [last]
      and @current.bytes == @history[old @edits.size - 1]
  } else {
    result is none and identical(self, old self)
  }

  last = try @edits.pop()
  @undone.push(last)
  @current = Frozen.of(replay(@layout.value, @opened.value, @edits))
  last.at
}

// Makes the last edit that was undone again, and returns where. Returns none if there isn't one.
pub fn Document.redo(edit self) -> Size? {
  claim @history == old @history
  claim if (old @undone).last() is some(last) {
    result == last.at
      and @edits == old @edits + [last]
      and @current.bytes == @history[old @edits.size + 1]
  } else {
    result is none and identical(self, old self)
  }

  last = try @undone.pop()
  @edits.push(last)
  @current = Frozen.of(replay(@layout.value, @opened.value, @edits))
  last.at
}

pub fn Document.is_changed(self, offset: Size) -> Bool { @current.bytes[offset] != @opened[offset] }

pub fn Document.row_at(self, offset: Size) -> Size? {
  @current.placement.row_at(@layout.value, offset)
}

pub fn Document.row(self, index: Size) -> Row {
  claim result.shows(@layout.value, reading.of(@layout.value, @current.bytes), index)

  proof placement.row_shows_its_value(
    @current.placement,
    reading.of(@layout.value, @current.bytes),
    @layout.value,
    @opened.size,
    index,
  )
  @current.placement.row(@layout.value, @opened.size, index)
}

// Returns the value that this row should have, if it's a checksum that's wrong.
pub fn Document.correction(self, row: Row) -> i128? {
  claim every each in @current.placement.checksums {
    each.own != row.span or match result {
      some(value) => not each.holds(@current.bytes) and value == each.right_value(@current.bytes)
      none => each.holds(@current.bytes)
    }
  }

  @current.wrong_checksums.get(row.span.start)
}

pub fn Document.bytes_in(self, span: Span) -> [u8] { @current.bytes[span.start..span.end] }

fn replay(layout: Layout, opened: [u8], edits: [Frozen<Edit>]) -> Version {
  claim is_patch(opened, edits, result)
  claim result.changes == changes.between(opened, result.bytes)
  claim result.is_laid_out(layout) and result.keeps_checksums(opened)

  // With no edits, or once every byte has been typed back, the checksums are as they were too.
  claim if every offset in 0..opened.size {
    (last_typed(edits, offset) else opened[offset]) == opened[offset]
  } {
    result.bytes == opened
  }

  var bytes = data_in(opened, edits, Span { start: 0, end: opened.size })

  // No checksum is a count, so writing them moves nothing.
  placed = placement.place(layout, bytes)
  in_place =
    given_by(edits).filter(each => placed.checksum_in(layout, each.span()) == each.checksum)
  for each in in_place { bytes[each.at..each.span().end].copy_from(each.bytes) }

  spec as_typed = bytes
  proof placed_in_order(placed, layout, bytes)
  for done, each in placed.checksums {
    // No later checksum lies in an earlier one's range, so those that are done stay right.
    invariant are_refreshed(placed.checksums, done, bytes, as_typed, opened)
    invariant as_typed != opened or bytes == opened

    spec before = bytes
    each.refresh(edit bytes, opened)
    proof one_more_refresh(placed.checksums, done, before, bytes, as_typed, opened)
  }

  proof nothing_moved(placed, layout, bytes, as_typed, opened)
  Version {
    changes: changes.between(opened, bytes),
    wrong_checksums: find_wrong(placed.checksums, bytes),
    placement: placed,
    given: in_place,
    bytes,
  }
}

// Returns the bytes that are in this span when no checksum is.
fn data_in(opened: [u8], edits: [Frozen<Edit>], span: Span) -> List<u8> {
  claim is_data(result, opened, edits, span)

  var bytes = copy opened[span.start..span.end]
  for done, typed in edits {
    invariant is_data(bytes, opened, edits[..done], span)

    (start, end) = (max(typed.at, span.start), min(typed.at + typed.bytes().size, span.end))
    if not typed.is_data or start >= end { continue }
    written = typed.bytes()[start - typed.at..end - typed.at]
    bytes[start - span.start..end - span.start].copy_from(written)
  }

  bytes
}

fn find_wrong(checksums: [Checksum], bytes: [u8]) -> Map<Size, i128> {
  proved require are_in_order(checksums, bytes.size)
  claim flags_the_wrong(result, checksums, bytes)

  wrong = checksums.filter(each => not each.is_right(bytes))
  Map.of(wrong, each => (each.own.start, each.expected(bytes)))
}
