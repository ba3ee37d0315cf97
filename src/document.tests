import random { Rng }
import ./helpers { layout_of }
import ./model { Edited, Sample }

test "edits are undone and redone in order" {
  var document = Document(copy "abcd".bytes)
  document.write(1, "XY")
  document.write(2, "Z")
  expect document.current.bytes == "aXZd"
  expect document.undo() == 2 and document.current.bytes == "aXYd"
  expect document.undo() == 1 and document.current.changes.is_empty()
  expect document.undo() is none
  expect document.redo() == 1 and document.current.bytes == "aXYd"

  document.write(0, "!")
  expect document.redo() is none
}

test "an edit that would grow the file is refused whole" {
  var document = Document(copy "abcd".bytes)
  expect document.write(3, "XY") fails :past_end
  expect document.current.bytes == "abcd"
}

test "typing what's already there isn't an edit" {
  var document = Document(copy "abcd".bytes)
  document.write(0, "ab")
  expect document.undo() is none
}

test "only the checksums that cover an edit change" {
  var document = Document([1, 99, 2, 99], layout_of(`r[2] {; a u8; check u8 = sum; }`))
  expect document.current.changes.is_empty()
  document.write(2, [7])
  expect document.current.bytes == [1, 99, 7, 7]
}

test "a checksum at the top includes the new values of those below it" {
  var document = Document([2, 1, 1], layout_of("all u8 = sum a..check; a u8; check u8 = sum a"))
  document.write(1, [5])
  expect document.current.bytes == [10, 5, 5]
}

test "a checksum that a count moves leaves no trail" {
  var document = Document([3, 10, 20, 30, 63], layout_of("n u8; a[n] u8; check u8 = sum"))
  document.write(0, [1])
  expect document.current.bytes == [1, 10, 11, 30, 63]
  document.write(0, [2])
  expect document.current.bytes == [2, 10, 20, 32, 63]
  document.write(0, [4])
  expect document.current.bytes == [4, 10, 20, 30, 63]
  document.write(0, [3])
  expect document.current.changes.is_empty()
}

test "a checksum that moves but covers no edit is flagged, and not rewritten" {
  var document = Document([2, 10, 20, 30], layout_of("n u8; a[n] u8; check u8 = sum a"))
  document.write(0, [1])
  expect document.current.bytes == [1, 10, 20, 30] and document.correction(document.row(2)) == 10
}

test "a checksum whose range runs past the end is left alone" {
  var document = Document([6, 1, 5], layout_of("check u8 = sum n..a; n u8; a[n] u8"))
  document.write(1, [2])
  expect document.current.bytes == [6, 2, 5]
}

test "a checksum that follows an edit can't be typed over" {
  var document = Document([1, 1], layout_of("a u8; check u8 = sum"))
  document.write(0, [5])
  expect document.write(1, [6]) fails :checksum
  expect document.current.bytes == [5, 5] and document.undo() == 0
}

test "putting a value back is one edit, unless it's as it was opened" {
  var document = Document(copy "abcd".bytes)
  document.write(0, "WXYZ")
  span = Span { start: 1, end: 3 }
  expect document.put_back(span) and document.current.bytes == "WbcZ"
  expect not document.put_back(span)
  expect document.undo() == 1 and document.current.bytes == "WXYZ"
}

test "putting a part back leaves the other bits of its number" {
  var document = Document([0xa5, 0x6e])
  document.write(0, [0x5a, 0x91])
  (format, bits) = (Format { width: 2, order: :big }, Bits { low: 6, high: 9, is_signed: true })
  expect document.put_back_part(0, format, bits) and document.current.bytes == [0x59, 0x51]
  expect not document.put_back_part(0, format, bits)
  expect document.undo() == 0 and document.current.bytes == [0x5a, 0x91]
}

const model_layout =
  `head u8 = ~sum head..r; n u8; r[n] {; m u8; a[m] u8; c u8 = -sum; }; tail u16 big = sum`

// Works out by hand what a file in `model_layout` holds, given the bytes as the user gave them.
fn with_checksums(opened: [u8], typed: [u8]) -> List<u8> {
  var bytes = copy typed, at = 2
  for _ in 0..Int(bytes[1]) {
    m = Int(bytes.get(at) else return bytes)
    c = at + 1 + m
    if c >= bytes.size { return bytes }
    if bytes[at..c] != opened[at..c] { bytes[c] = u8.wrap(-total(bytes[at..c])) }
    at = c + 1
  }

  if bytes[1..at] != opened[1..at] { bytes[0] = ~u8.wrap(total(bytes[1..at])) }
  if at + 2 <= bytes.size and bytes[..at] != opened[..at] {
    bytes[at] = u8.wrap(total(bytes[..at]) / 256)
    bytes[at + 1] = u8.wrap(total(bytes[..at]))
  }

  bytes
}

fn total(bytes: [u8]) -> Int { bytes.sum(byte => Int(byte)) }

// With small bytes, the counts often fit.
type Small = u8 where it <= 3
type Offset = Int where 0 <= it < 12
type Step = small(Offset, Small) | any_byte(Offset, u8) | undo

test "any edits give the file that working by hand does" (start: [Small; 12], steps: List<Step>) {
  opened = start.map(byte => u8(byte))
  var document = Document(opened, layout_of(model_layout))
  sample = Sample.nested(opened)
  var history: List<Edited> = [Edited { data: opened }]
  for step in steps {
    match step {
      :small(at, byte) => write_in_both(edit document, sample, edit history, at, byte)
      :any_byte(at, byte) => write_in_both(edit document, sample, edit history, at, byte)
      :undo => {
        _ = document.undo()
        history.truncate(max(history.size - 1, 1))
      }
    }

    as_given = sample.as_given(history[history.size - 1])
    expect document.current.bytes == with_checksums(opened, as_given)
  }
}

fn write_in_both(
  edit document: Document,
  sample: Sample,
  edit history: List<Edited>,
  at: Size,
  byte: u8,
) {
  if try_edit(edit document, sample, history[history.size - 1], at, [byte]) is some(next) {
    history.push(next)
  }
}

test "any edits under any layout give the file that a plain model does" (seed: u64) {
  var rng = random.new(seed)
  for _ in 0..5 {
    sample = Sample(edit rng)
    var document = Document(sample.opened, layout_of(sample.layout_text()))

    // What the user has made of the file: now, before each edit, and before each undo.
    var edited = Edited { data: sample.opened }, past = List<Edited>(), future = List<Edited>()
    for _ in 0..20 {
      expect_to_match(document, sample, edited)
      match rng.below(6) {
        0 => {
          expect (document.undo() is none) == past.is_empty()
          if past.pop() is some(earlier) { future.push(replace(edit edited, earlier)) }
        }
        1 => {
          expect (document.redo() is none) == future.is_empty()
          if future.pop() is some(later) { past.push(replace(edit edited, later)) }
        }
        else => {
          (at, bytes) = random_edit(edit rng, sample, edited.data)
          next = try_edit(edit document, sample, edited, at, bytes)
          past.push(replace(edit edited, next else continue))
          future.clear()
        }
      }
    }
  }
}

// Sets a field that may be a count, puts bytes back as they were, or types anywhere.
fn random_edit(edit rng: Rng, sample: Sample, typed: [u8]) -> (Size, List<u8>) {
  if rng.below(2) == 0
      and rng.choice(sample.read(typed).values) is some(value)
      and value.number is some(number) {
    return (value.start, number.bytes_of(rng.below(4)))
  }

  (at, size) = (rng.below(typed.size + 1), 1 + rng.below(3))
  if rng.below(3) == 0 { return (at, sample.opened[at..].first_items(size)) }

  (at, model.random_bytes(edit rng, size))
}

// Returns none if it shouldn't count as an edit.
fn try_edit(
  edit document: Document,
  sample: Sample,
  edited: Edited,
  at: Size,
  bytes: [u8],
) -> Edited? {
  outcome = sample.write(edited, at, bytes)
  match outcome {
    :refused if at + bytes.size > edited.data.size =>
      expect document.write(at, bytes) fails :past_end
    :refused => expect document.write(at, bytes) fails :checksum
    else => expect document.write(at, bytes) succeeds
  }

  if outcome is :edited(next) { next } else { none }
}

fn expect_to_match(document: Document, sample: Sample, edited: Edited) {
  bytes = document.current.bytes
  expect bytes == sample.shown(edited)

  // These read the final bytes, and so don't rest on the order in which checksums are written.
  reading = sample.read(bytes)
  expect document.current.placement.overruns == reading.flagged
  expect document.current.placement.fitting_rows == reading.values.size
  for index, value in reading.values {
    row = document.row(index)
    expect row.span.start == value.start
    sum = reading.sums.first_where(each => each.at == value.start) else {
      expect document.correction(row) is none
      continue
    }

    right = sum.right_bytes(bytes)
    offered = document.correction(row).map(number => sum.number.bytes_of(Int.wrap(number)))
    expect offered == if document.bytes_in(row.span) == right { none } else { right }
    expect offered is none or sum.covered.all(offset => not document.is_changed(offset))
  }
}
