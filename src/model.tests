// Random layouts, and a slow, plain way to read a file by one. It shares no code with the program.
import random { Rng }

pub data Number { width: Size, is_big: Bool }

pub data Part { name: Text, low: Size, high: Size, is_signed: Bool }

// `counter` is the name of an earlier field, or of one of its parts.
type Times = once | fixed(Size) | counted(counter: Text)

type Shape =
  | number(Number)
  | other(declaration: Text, width: Size)
  | checksum(Number, method: Text, first: Size, last: Size)  // positions in its record
  | record(List<Member>)

type Member { name: Text, times: Times, shape: Shape, parts: List<Part> = [] }

pub type Sample { members: List<Member>, pub opened: List<u8> }

pub fn Sample.new(edit rng: Rng) -> Sample {
  members = random_record(edit rng, "f", [])
  Sample { members, opened: random_bytes(edit rng, rng.below(48)) }
}

// head u8 = ~sum head..r; n u8; r[n] { m u8; a[m] u8; c u8 = -sum }; tail u16 big = sum
pub fn Sample.nested(take opened: List<u8>) -> Sample {
  byte = Number { width: 1, is_big: false }
  inner: List<Member> = [
    Member { name: "m", times: :once, shape: :number(byte) },
    Member { name: "a", times: :counted("m"), shape: :number(byte) },
    Member { name: "c", times: :once, shape: :checksum(byte, "-sum", 0, 1) },
  ]
  members: List<Member> = [
    Member { name: "head", times: :once, shape: :checksum(byte, "~sum", 0, 2) },
    Member { name: "n", times: :once, shape: :number(byte) },
    Member { name: "r", times: :counted("n"), shape: :record(inner) },
    Member {
      name: "tail",
      times: :once,
      shape: :checksum(Number { width: 2, is_big: true }, "sum", 0, 2),
    },
  ]
  Sample { members, opened }
}

// Returns a short file in which a count can move a checksum. Most of its checksums are right.
pub fn Sample.with_moving_checksum(edit rng: Rng) -> Sample {
  loop {
    members = random_record(edit rng, "f", [])
    var sample = Sample { members, opened: random_bytes(edit rng, 4 + rng.below(16)) }
    if sample.moves(sample.opened).is_empty() { continue }

    for sum in sample.read(sample.opened).sums {
      right = sum.right_bytes(sample.opened)
      if rng.below(4) > 0 { sample.opened[sum.at..sum.at + right.size].copy_from(right) }
    }

    return sample
  }
}

// Returns each number, with a small value for it, that puts the checksums in other places.
pub fn Sample.moves(self, bytes: [u8]) -> List<(Value, Int)> {
  reading = @read(bytes)
  var moves = List<(Value, Int)>()
  for value in reading.values {
    (some(number), none) = (value.number, value.part) else continue
    for count in 0..3 {
      moved = concat([bytes[..value.start], number.bytes_of(count), bytes[value.end..]])
      places = @read(moved).sums.map(sum => sum.at)
      if places != reading.sums.map(sum => sum.at) { moves.push((value, count)) }
    }
  }

  moves
}

// With mostly zeros and small numbers, even a wide count often fits.
pub fn random_bytes(edit rng: Rng, size: Size) -> List<u8> {
  List.filled_by(size, _ => u8(rng.below([1, 1, 3, 4, 4, 256][rng.below(6)])))
}

// A name gets longer with each record that it's in.
fn random_record(edit rng: Rng, prefix: Str, take counters: List<Text>) -> List<Member> {
  var members = List<Member>()
  size = rng.below(6) + if prefix == "f" { 2 } else { 0 }
  for position in 0..size {
    name = "{prefix}{position}"
    number = Number { width: [1, 1, 1, 1, 2, 2, 3, 4, 8][rng.below(9)], is_big: rng.below(2) == 0 }
    times: Times = match rng.below(4) {
      0 => :once
      1 => :fixed(rng.below(4))
      else => if rng.choice(counters) is some(counter) { :counted(counter) } else { :once }
    }

    (a, b) = (rng.below(size), rng.below(size))
    members.push(match rng.below(10) {
      0 | 1 | 2 => {
        counters.push(name)
        parts = if rng.below(2) == 0 { random_parts(edit rng, number) } else { [] }
        for part in parts {
          if not part.is_signed { counters.push("{name}.{part.name}") }
        }

        Member { name, times: :once, shape: :number(number), parts }
      }
      9 => Member { name, times, shape: :number(number), parts: random_parts(edit rng, number) }
      3 | 4 if a != position or b != position => {
        method = ["sum", "-sum", "~sum"][rng.below(3)]
        Member { name, times: :once, shape: :checksum(number, method, min(a, b), max(a, b)) }
      }
      5 | 6 if prefix.size < 4 => Member {
        name,
        times,
        shape: :record(random_record(edit rng, name, counters)),
      }
      else => {
        (declaration, width) = [("i8", 1), ("i16 big", 2), ("text 3", 3), ("bytes 1", 1)][a % 4]
        Member { name, times, shape: :other(declaration, width) }
      }
    })
  }

  // The parser refuses checksums that cover each other, so draw again.
  if order_of_checksums(members) is none { random_record(edit rng, prefix, []) } else { members }
}

// Returns at least one part. They come in any order, and may leave gaps.
fn random_parts(edit rng: Rng, number: Number) -> List<Part> {
  var parts = List<Part>()
  for attempt in 0..4 {
    low = rng.below([3, 8 * number.width][rng.below(2)])
    high = low + rng.below([min(2, 8 * number.width - low), 8 * number.width - low][rng.below(2)])
    if parts.all(other => other.high < low or high < other.low) {
      parts.push(Part { name: "p{attempt}", low, high, is_signed: rng.below(3) == 0 })
    }
  }

  parts
}

// Returns the positions of a record's checksums, each after those that it covers.
fn order_of_checksums(members: [Member]) -> List<Size>? {
  var done = List<Size>(), waiting = List<Size>()
  for position, member in members {
    if member.shape is :checksum(..) { waiting.push(position) }
  }

  while not waiting.is_empty() {
    ready = waiting.find_where(position => {
      :checksum(_, _, first, last) = members[position].shape else panic("it's a checksum")
      waiting.all(other => other == position or not first <= other <= last)
    })

    done.push(waiting.remove(try ready))
  }

  done
}

pub fn Sample.layout_text(self) -> Text { record_text(@members) }

fn record_text(members: [Member]) -> Text {
  members
    .map(member => {
      head = match member.times {
        :once => "{member.name}"
        :fixed(count) => "{member.name}[{count}]"
        :counted(counter) => "{member.name}[{counter}]"
      }

      match member.shape {
        :number(number) if member.parts.is_empty() => "{head} {number.text()};"
        :number(number) =>
          "{head} {number.text()} \{;{member.parts.map(part => part.text()).join("")}};"
        :other(declaration, _) => "{head} {declaration};"
        :checksum(number, method, first, last) =>
          "{head} {number.text()} = {method} {members[first].name}..{members[last].name};"
        :record(inner) => "{head} \{;{record_text(inner)}};"
      }
    })
    .join("")
}

fn Part.text(self) -> Text {
  bits = if @low == @high { "bit {@low}" } else { "bits {@low}..{@high}" }
  "{@name} {bits}{if @is_signed { " signed" } else { "" }};"
}

// Reads the part a bit at a time. The top bit of a signed one counts against it.
pub fn Part.value_in(self, whole: i128) -> i128 {
  var value: i128 = 0
  for bit in reverse @low..=@high {
    digit = (whole >> bit) & 1
    value = 2 * value + if @is_signed and bit == @high { -digit } else { digit }
  }

  value
}

// Writes the part a bit at a time, in the bytes of its number.
pub fn Part.put(self, value: i128, number: Number, edit bytes: [u8]) {
  for bit in @low..=@high {
    edit byte = bytes[if number.is_big { number.width - 1 - bit / 8 } else { bit / 8 }]
    mask = u8(1) << (bit % 8)
    byte = if (value >> (bit - @low)) & 1 == 1 { byte | mask } else { byte & ~mask }
  }
}

fn Number.text(self) -> Text { "u{8 * @width} {if @is_big { "big" } else { "little" }}" }

// Returns the low bytes of a number, in two's complement.
pub fn Number.bytes_of(self, value: Int) -> List<u8> {
  bytes = List.filled_by(@width, index => u8.wrap(value >> (8 * index)))
  if @is_big { bytes.reversed() } else { bytes }
}

pub fn Number.value_of(self, bytes: [u8]) -> i128 {
  var value: i128 = 0
  for index in 0..@width {
    value = value * 256 + bytes[if @is_big { index } else { @width - 1 - index }]
  }

  value
}

// `number` is its format, if it could be a count. A part has the place and format of its number.
// `checksum` is its format, if it's a checksum.
pub data Value {
  name: Text,
  start: Size,
  end: Size,
  number: Number?,
  part: Part? = none,
  checksum: Number? = none,
}

// A checksum that's stored at `at`, and covers the offsets in `covered`.
pub data Sum { name: Text, at: Size, number: Number, method: Text, covered: List<Size> }

pub fn Sum.right_bytes(self, bytes: [u8]) -> List<u8> {
  total = @covered.sum(offset => Int(bytes[offset]))
  @number.bytes_of(match @method {
    "sum" => total
    "-sum" => -total
    else => ~total
  })
}

pub fn Sum.is_right(self, bytes: [u8]) -> Bool { bytes[@at..].starts_with(@right_bytes(bytes)) }

pub data Reading {
  end: Size = 0,
  values: List<Value> = [],
  flagged: List<Text> = [],
  sums: List<Sum> = [],
}

pub fn Sample.read(self, bytes: [u8]) -> Reading {
  var reading = Reading {}
  reading.read_record(bytes, @members, "", Map())
  reading
}

// `counts` has the numbers that are in scope, and in the file.
fn Reading.read_record(
  edit self,
  bytes: [u8],
  members: [Member],
  path: Str,
  take counts: Map<Text, i128>,
) {
  // Where each member starts, and then where the last ends, as far as they're in the file.
  var bounds: List<Size> = [@end]
  for member in members {
    start = @end
    @read_member(bytes, member, path, counts)
    if not @flagged.is_empty() { continue }
    bounds.push(@end)
    if member.shape is :number(number) and member.times is :once {
      whole = number.value_of(bytes[start..])
      counts[member.name] = whole
      for part in member.parts { counts["{member.name}.{part.name}"] = part.value_in(whole) }
    }
  }

  for position in order_of_checksums(members) else [] {
    :checksum(number, method, first, last) = members[position].shape else panic("it's a checksum")
    if max(position, last) + 1 >= bounds.size { continue }

    var covered = List<Size>()
    for offset in bounds[first]..bounds[last + 1] {
      if not bounds[position] <= offset < bounds[position + 1] { covered.push(offset) }
    }

    name = members[position].named(path, "")
    @sums.push(Sum { name, at: bounds[position], number, method, covered })
  }
}

fn Reading.read_member(edit self, bytes: [u8], member: Member, path: Str, counts: Map<Text, i128>) {
  count: i128 = match member.times {
    :once => 1
    :fixed(times) => times
    :counted(counter) => counts.get(counter) else return @flagged.push(member.named(path, "?"))
  }

  // A repetition that the file has no byte for is either flagged or empty.
  for index in 0..Int(min(count, i128(bytes.size + 1))) {
    flags_before = @flagged.size
    name = member.named(path, "{index}")
    is_begun = match member.shape {
      :number(number) => @read_value(bytes, name, number.width, number)
      :checksum(number, _, _, _) => @read_value(bytes, name, number.width, none)
      :other(_, width) => @read_value(bytes, name, width, none)
      :record(inner) => {
        @read_record(bytes, inner, "{name}.", counts)
        true
      }
    }

    if is_begun and @flagged.size == flags_before {
      if member.shape is :checksum(number, _, _, _) { @values[@values.size - 1].checksum = number }
      for part in member.parts {
        @values.push(Value { ..@values[@values.size - 1], name: "{name}.{part.name}", part })
      }

      continue
    }

    // The rest are flagged together.
    (first, last) = (if is_begun { index + 1 } else { index }, count - 1)
    if first == last { @flagged.push(member.named(path, "{last}")) }
    if first < last { @flagged.push(member.named(path, "{first}..{last}")) }
    return
  }
}

// Returns false if the value starts past the end.
fn Reading.read_value(edit self, bytes: [u8], name: Str, width: Size, number: Number?) -> Bool {
  if not @flagged.is_empty() or @end == bytes.size { return false }

  if @end + width > bytes.size {
    @flagged.push(name)
  } else {
    @values.push(Value { name, start: @end, end: @end + width, number })
    @end += width
  }

  true
}

fn Member.named(self, path: Str, indexes: Str) -> Text {
  if @times is :once { "{path}{@name}" } else { "{path}{@name}[{indexes}]" }
}

// Returns what the file holds, given its bytes as the user typed them.
pub fn Sample.with_checksums(self, typed: [u8]) -> List<u8> {
  var bytes = copy typed
  for sum in @read(typed).sums {
    if sum.covered.all(offset => bytes[offset] == @opened[offset]) { continue }
    for index, byte in sum.right_bytes(bytes) { bytes[sum.at + index] = byte }
  }

  bytes
}

// What the user has made of a file: its data, and the value that each checksum was given, by its
// name and its offset then.
pub data Edited { data: List<u8>, given: Map<(Text, Size), List<u8>> = Map() }

pub type Outcome = no_edit | refused | edited(Edited)

pub fn Sample.shown(self, edited: Edited) -> List<u8> { @with_checksums(@as_given(edited)) }

// Returns the data, under the values of the checksums that are in place.
pub fn Sample.as_given(self, edited: Edited) -> List<u8> {
  var bytes = copy edited.data
  for value in @read(edited.data).values {
    if edited.given.get((value.name, value.start)) is some(given) {
      bytes[value.start..value.end].copy_from(given)
    }
  }

  bytes
}

// Types or pastes in the grid.
pub fn Sample.write(self, before: Edited, at: Size, bytes: [u8]) -> Outcome {
  end = at + bytes.size
  if end > before.data.size { return :refused }
  if @shown(before)[at..end] == bytes and before.data[at..end] == bytes { return :no_edit }

  data = concat([before.data[..at], bytes, before.data[end..]])
  @outcome(before, Edited { data, given: @values_left(before, at, bytes) }, at, bytes)
}

// Gives a value these bytes, by Enter or Ctrl-R.
pub fn Sample.set(self, before: Edited, value: Value, bytes: [u8]) -> Outcome {
  if @shown(before)[value.start..value.end] == bytes { return :no_edit }
  if value.checksum is none { return @write(before, value.start, bytes) }

  var given = @values_left(before, value.start, bytes)
  given[(value.name, value.start)] = bytes
  @outcome(before, Edited { data: before.data, given }, value.start, bytes)
}

// Other bytes end a checksum's value, unless they're written over just some of it while it's there.
fn Sample.values_left(self, before: Edited, at: Size, bytes: [u8]) -> Map<(Text, Size), List<u8>> {
  var left = Map<(Text, Size), List<u8>>()
  for (name, start), given in before.given {
    written = List.filled_by(given.size, index => bytes.get(start + index - at))
    mixed = List.filled_by(given.size, index => written[index] else given[index])
    is_there = @read(before.data).values.any(value => value.name == name and value.start == start)
    if mixed == given or (is_there and written.has(none)) { left[(name, start)] = mixed }
  }

  left
}

// Returns the checksums that were right on opening, have the place and the range that they had
// then, and cover a byte that differs between these two.
pub fn Sample.due_to_be_right(self, before: [u8], after: [u8]) -> List<Sum> {
  right_on_opening = @read(@opened).sums.filter(sum => sum.is_right(@opened))
  @read(after).sums.filter(sum => {
    right_on_opening.has(sum) and sum.covered.any(offset => after[offset] != before[offset])
  })
}

fn Sample.outcome(self, before: Edited, take after: Edited, at: Size, bytes: [u8]) -> Outcome {
  // Each checksum comes after those that it covers, so one pass settles them.
  for sum in @read(after.data).sums {
    shown = @shown(after)
    if not sum.is_right(shown) and @due_to_be_right(@shown(before), shown).has(sum) {
      after.given[(sum.name, sum.at)] = sum.right_bytes(shown)
    }
  }

  if @shown(after)[at..at + bytes.size] == bytes { :edited(after) } else { :refused }
}

// Returns the bytes of a value, or of a part's number, with just that value as it is in `opened`.
pub fn Value.put_back(self, bytes: [u8], opened: [u8]) -> List<u8> {
  was = opened[@start..@end]
  (some(part), some(number)) = (@part, @number) else return was
  var whole = copy bytes[@start..@end]
  part.put(part.value_in(number.value_of(was)), number, edit whole)
  whole
}
