// What a layout says about a file, for claims to use. None of this runs.
//
// It reads one value at a time from the start, and stops at the first that doesn't fit.
part proofs/reading, proofs/same_counts, proofs/indexes

import ./layout { ChecksumRule, FieldId, Kind, Layout, Record, Repeat }

pub spec data Extent { start: Int, end: Int }

pub spec data Value { field: FieldId, kind: Kind, extent: Extent }

// A row in the list of fields, which is for a whole value or for one of its parts.
pub spec data Entry { value: Value, part: Int? }

// A checksum that's in the file with all that it covers.
pub spec data Sum { rule: ChecksumRule, own: Extent, range: Extent }

// What has been read so far.
pub spec data Reading {
  end: Int = 0,
  is_past_end: Bool = false,
  values: List<Value> = [],
  sums: List<Sum> = [],
}

pub spec data File { layout: Layout, bytes: List<u8> }

pub spec fn of(layout: Layout, bytes: [u8]) -> Reading {
  File { layout, bytes }.read_record(layout.top, Reading {})
}

pub spec fn Reading.entries(self, layout: Layout) -> [Entry] { entries_of(layout, @values) }

// Each value is listed, and then its parts in the layout's order.
pub spec fn entries_of(layout: Layout, values: [Value]) -> [Entry] {
  value = values.last() else return []
  entries_of(layout, values[..values.size - 1])
    + [Entry { value, part: none }]
    + range_list(0, part_count(layout, value.field)).map(part => Entry { value, part })
}

pub spec fn part_count(layout: Layout, id: FieldId) -> Int {
  if layout.fields.get(id) is some(field) { field.parts.size } else { 0 }
}

// Whether just these bytes hold a checksum, even one whose range runs past the end.
pub spec fn Reading.has_checksum_in(self, layout: Layout, extent: Extent) -> Bool {
  any value in @values { value.extent == extent and layout.is_checksum(value.field) }
}

pub spec fn Reading.is_in_checksum(self, layout: Layout, offset: Int) -> Bool {
  any value in @values {
    value.extent.start <= offset < value.extent.end and layout.is_checksum(value.field)
  }
}

// Writing the checksums that a reading finds never moves a field, since none of them is a count.
pub proof fn ignores_checksums(layout: Layout, before: [u8], after: [u8]) {
  require before.size == after.size
  require every offset in 0..before.size {
    before[offset] == after[offset]
      or of(layout, before).is_in_checksum(layout, offset)
      or any sum in of(layout, before).sums { sum.own.start <= offset < sum.own.end }
  }

  claim of(layout, after) == of(layout, before)
  claim every offset: Int {
    File { layout, bytes: after }.indexes_at(offset)
      == File { layout, bytes: before }.indexes_at(offset)
  }

  a = File { layout, bytes: before }
  b = File { layout, bytes: after }
  record_is_step(a, layout.top, Reading {})
  records_agree(a, b, of(layout, before).values, layout.top, Reading {})
}

pub spec fn File.read_record(self, record: Record, before: Reading) -> Reading {
  require @has_record(record)
  decreases (@fields_from(record), 6, 0)

  @add_sums(record, record.checksums.size, before)
}

// Reads all of a record's members, and then adds its first `count` checksums.
pub spec fn File.add_sums(self, record: Record, count: Int, before: Reading) -> Reading {
  require @has_record(record), 0 <= count <= record.checksums.size
  decreases (@fields_from(record), 5, count)

  if count == 0 { return @read_members(record, record.members.size, before) }

  so_far = @add_sums(record, count - 1, before)
  rule = record.checksums[count - 1]
  own = @extent_of(record, rule.field, before) else return so_far
  first = @extent_of(record, rule.first, before) else return so_far
  last = @extent_of(record, rule.last, before) else return so_far
  range = Extent { start: first.start, end: last.end }
  Reading { ..so_far, sums: so_far.sums + [Sum { rule, own, range }] }
}

// Returns where one of a record's members is, or none if it's past the end.
pub spec fn File.extent_of(self, record: Record, id: FieldId, before: Reading) -> Extent? {
  require @has_record(record)
  decreases (@fields_from(record), 4, 0)

  index = try record.members.find(id)
  after = @read_members(record, index + 1, before)
  if after.is_past_end { return none }
  Extent { start: @read_members(record, index, before).end, end: after.end }
}

// Reads a record's first `count` members.
pub spec fn File.read_members(self, record: Record, count: Int, before: Reading) -> Reading {
  require @has_record(record), 0 <= count <= record.members.size
  decreases (@fields_from(record), 3, count)

  if count == 0 { return before }
  @read_field(record.members[count - 1], @read_members(record, count - 1, before))
}

pub spec fn File.read_field(self, id: FieldId, before: Reading) -> Reading {
  require id < @layout.fields.size
  decreases (@layout.fields.size - id, 2, 0)

  count = @count(@layout.fields[id].repeat, before.values)
    else return Reading { ..before, is_past_end: true }
  @read_times(id, count, before)
}

pub spec fn File.read_times(self, id: FieldId, count: Int, before: Reading) -> Reading {
  require id < @layout.fields.size
  decreases (@layout.fields.size - id, 1, max(count, 0))

  if count <= 0 { before } else { @read_once(id, @read_times(id, count - 1, before)) }
}

pub spec fn File.read_once(self, id: FieldId, before: Reading) -> Reading {
  require id < @layout.fields.size
  decreases (@layout.fields.size - id, 0, 0)

  if before.is_past_end { return before }
  match @layout.fields[id].content {
    :record(record) => @read_record(record, before)
    :value(kind) => {
      extent = Extent { start: before.end, end: before.end + kind.width() }
      if extent.end > @bytes.size { return Reading { ..before, is_past_end: true } }
      Reading {
        ..before,
        end: extent.end,
        values: before.values + [Value { field: id, kind, extent }],
      }
    }
  }
}

// The index of each record that this byte is in, from the outside in. The three below find them
// among a record's first `count` members, in a field, and among its first `count` repetitions.
pub spec fn File.indexes_at(self, offset: Int) -> [Int] {
  opaque

  @indexes_in_members(@layout.top, @layout.top.members.size, Reading {}, offset)
}

spec fn File.indexes_in_members(
  self,
  record: Record,
  count: Int,
  before: Reading,
  offset: Int,
) -> [Int] {
  require @has_record(record), 0 <= count <= record.members.size
  decreases (@fields_from(record), 3, count)

  if count == 0 { return [] }

  previous = @read_members(record, count - 1, before)
  if offset < previous.end {
    return @indexes_in_members(record, count - 1, before, offset)
  }

  @indexes_in_field(record.members[count - 1], previous, offset)
}

spec fn File.indexes_in_field(self, id: FieldId, before: Reading, offset: Int) -> [Int] {
  require id < @layout.fields.size
  decreases (@layout.fields.size - id, 2, 0)

  count = @count(@layout.fields[id].repeat, before.values) else return []
  @indexes_in_times(id, count, before, offset)
}

spec fn File.indexes_in_times(
  self,
  id: FieldId,
  count: Int,
  before: Reading,
  offset: Int,
) -> [Int] {
  require id < @layout.fields.size
  decreases (@layout.fields.size - id, 1, max(count, 0))

  :record(record) = @layout.fields[id].content else return []
  if count <= 0 { return [] }

  previous = @read_times(id, count - 1, before)
  if previous.is_past_end or offset < previous.end {
    return @indexes_in_times(id, count - 1, before, offset)
  }

  [count - 1] + @indexes_in_members(record, record.members.size, previous, offset)
}

// A count is the number that was last read for its field, or a part of that. Returns none if there
// isn't one.
pub spec fn File.count(self, repeat: Repeat, values: [Value]) -> Int? {
  match repeat {
    :once => 1
    :times(count) => Int(count)
    :counted_by(id, part) => {
      value = try latest(values, id)
      :number(format) = value.kind else return none
      if not 0 <= value.extent.start <= value.extent.end <= @bytes.size { return none }
      whole = format.value_of(@bytes[value.extent.start..value.extent.end])
      if part is some(bits) { bits.value_of(whole) } else { whole }
    }
  }
}

pub spec fn latest(values: [Value], id: FieldId) -> Value? {
  claim if result is some(value) { value.field == id and values.has(value) }

  last = try values.last()
  if last.field == id { last } else { latest(values[..values.size - 1], id) }
}

pub spec fn File.has_record(self, record: Record) -> Bool {
  layout.is_valid_record(@layout.fields, record, 0)
}

// A record's fields come after it in the layout, which is why reading ends.
pub spec fn File.fields_from(self, record: Record) -> Int {
  if record.members.first() is some(first) { @layout.fields.size - first } else { 0 }
}
