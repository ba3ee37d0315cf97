// Reading only ever adds to what has been read, and keeps the checksums out of each other's way.
part of reading

pub spec fn Extent.is_apart_from(self, other: Extent) -> Bool {
  @end <= other.start or other.end <= @start
}

pub spec fn Extent.lies_in(self, start: Int, end: Int) -> Bool { start <= @start <= @end <= end }

pub spec fn Sum.lies_in(self, start: Int, end: Int) -> Bool {
  @own.start < @own.end and @own.lies_in(start, end) and @range.lies_in(start, end)
}

// Whether writing these bytes leaves this checksum as it is.
pub spec fn Sum.ignores(self, extent: Extent) -> Bool {
  extent.is_apart_from(@own) and extent.is_apart_from(@range)
}

pub spec fn Reading.leads_to(self, after: Reading) -> Bool {
  @end <= after.end
    and (not @is_past_end or after == self)
    and @values.is_prefix_of(after.values)
    and @sums.is_prefix_of(after.sums)
    and (every index in @values.size..after.values.size {
      extent = after.values[index].extent
      @end <= extent.start < extent.end <= after.end
    })
    and every index in @sums.size..after.sums.size { after.sums[index].lies_in(@end, after.end) }
}

// Whether these bytes hold no count.
pub spec fn File.has_no_count_in(self, values: [Value], extent: Extent) -> Bool {
  every value in values {
    not layout.is_count(@layout.fields, value.field) or extent.is_apart_from(value.extent)
  }
}

pub spec fn are_apart(values: [Value]) -> Bool {
  every index, value in values {
    value.extent.start < value.extent.end
      and every earlier in 0..index { values[earlier].extent.end <= value.extent.start }
  }
}

pub proof fn values_are_apart(layout: Layout, bytes: [u8]) {
  spec all = of(layout, bytes)
  claim are_apart(all.values) and every value in all.values { value.extent.lies_in(0, all.end) }
  claim all.end <= bytes.size

  record_is_step(File { layout, bytes }, layout.top, Reading {})
}

pub proof fn entries_are_values(layout: Layout, values: [Value]) {
  claim every entry in entries_of(layout, values) { values.has(entry.value) }

  if values.size > 0 { entries_are_values(layout, values[..values.size - 1]) }
}

// All that's been read is in the file. Writing a checksum changes no count, and no earlier
// checksum.
pub spec fn File.is_sound(self, reading: Reading) -> Bool {
  0 <= reading.end <= @bytes.size
    and (every value in reading.values { value.extent.lies_in(0, reading.end) })
    and are_apart(reading.values)
    and every index, sum in reading.sums {
      sum.lies_in(0, reading.end)
        and @has_no_count_in(reading.values, sum.own)
        and every earlier in 0..index { reading.sums[earlier].ignores(sum.own) }
    }
}

pub spec fn File.is_step(self, before: Reading, after: Reading) -> Bool {
  opaque
  before.leads_to(after) and @is_sound(after)
}

pub proof fn record_is_step(file: File, record: Record, before: Reading) {
  require file.has_record(record), file.is_sound(before)
  decreases (file.fields_from(record), 6, 0)
  claim file.is_step(before, file.read_record(record, before))

  sums_are_step(file, record, record.checksums.size, before)
}

proof fn sums_are_step(file: File, record: Record, count: Int, before: Reading) {
  require file.has_record(record), file.is_sound(before), 0 <= count <= record.checksums.size
  decreases (file.fields_from(record), 5, count)
  claim file.is_step(before, file.add_sums(record, count, before))

  size = record.members.size
  members_are_step(file, record, 0, size, before)
  if count == 0 { return }

  sums_are_step(file, record, count - 1, before)
  rule = record.checksums[count - 1]

  if file.extent_of(record, rule.field, before) is some(own) {
    own_is_free(file, record, count - 1, count - 1, before, own)
    if file.extent_of(record, rule.first, before) is some(first) {
      if file.extent_of(record, rule.last, before) is some(last) {
        members_in_order(file, record, rule.field, rule.field, before, own, own)
        sum = Sum { rule, own, range: Extent { start: first.start, end: last.end } }
        adding_a_sum(file, before, file.add_sums(record, count - 1, before), sum)
      }
    }
  }
}

proof fn adding_a_sum(file: File, before: Reading, so_far: Reading, sum: Sum) {
  require file.is_step(before, so_far), not before.is_past_end
  require sum.lies_in(before.end, so_far.end), before.end >= 0, file.is_free(so_far, sum.own)
  claim file.is_step(before, Reading { ..so_far, sums: so_far.sums + [sum] })
}

// Each of a record's members is a step.
spec fn File.has_steps(self, record: Record, before: Reading) -> Bool {
  opaque

  require @has_record(record)

  every i in 0..=record.members.size {
    every j in i..=record.members.size {
      @is_step(@read_members(record, i, before), @read_members(record, j, before))
    }
  }
}

proof fn one_step(file: File, record: Record, i: Int, j: Int, before: Reading) {
  require file.has_record(record),
    file.has_steps(record, before),
    0 <= i <= j <= record.members.size
  claim file.is_step(file.read_members(record, i, before), file.read_members(record, j, before))
}

spec fn File.is_free(self, reading: Reading, extent: Extent) -> Bool {
  @has_no_count_in(reading.values, extent) and every sum in reading.sums { sum.ignores(extent) }
}

proof fn members_in_order(
  file: File,
  record: Record,
  a: FieldId,
  b: FieldId,
  before: Reading,
  first: Extent,
  last: Extent,
) {
  require file.has_record(record), file.has_steps(record, before), a <= b
  require file.extent_of(record, a, before) == first, file.extent_of(record, b, before) == last

  spec end = file.read_members(record, record.members.size, before).end
  claim not before.is_past_end and first.lies_in(before.end, end) and last.lies_in(before.end, end)
  claim if a == b { first == last } else { first.end <= last.start }

  i = record.members.find(a) else 0
  j = record.members.find(b) else 0
  one_step(file, record, 0, i + 1, before)
  if a < b { one_step(file, record, i + 1, j, before) }
}

// A checksum's own bytes hold no count, and no checksum that's added before it covers them.
proof fn own_is_free(
  file: File,
  record: Record,
  count: Int,
  index: Int,
  before: Reading,
  own: Extent,
) {
  require file.has_record(record), file.has_steps(record, before)
  require 0 <= count <= index < record.checksums.size
  require file.extent_of(record, record.checksums[index].field, before) == own
  decreases count

  spec so_far = file.add_sums(record, count, before)
  claim own.start < own.end and file.is_free(so_far, own)
  claim so_far.end == file.read_members(record, record.members.size, before).end

  id = record.checksums[index].field
  if count == 0 {
    at = record.members.find(id) else 0
    one_step(file, record, at + 1, record.members.size, before)
    value_is_free(file, id, file.read_members(record, at, before), so_far)
    return
  }

  own_is_free(file, record, count - 1, index, before, own)
  rule = record.checksums[count - 1]
  prove rule.field != id and not rule.first <= id <= rule.last
  if file.extent_of(record, rule.field, before) is some(other) {
    if rule.field < id {
      members_in_order(file, record, rule.field, id, before, other, own)
    } else {
      members_in_order(file, record, id, rule.field, before, own, other)
    }
  }

  if id < rule.first and file.extent_of(record, rule.first, before) is some(first) {
    members_in_order(file, record, id, rule.first, before, own, first)
  }

  if rule.last < id and file.extent_of(record, rule.last, before) is some(last) {
    members_in_order(file, record, rule.last, id, before, last, own)
  }
}

proof fn value_is_free(file: File, id: FieldId, before: Reading, later: Reading) {
  require layout.unsigned_format(file.layout.fields, id) is not none, id < file.layout.fields.size
  require not layout.is_count(file.layout.fields, id), file.is_sound(before)

  spec after = file.read_field(id, before)

  require not after.is_past_end, after.leads_to(later)

  claim before.end < after.end and file.is_free(later, Extent { start: before.end, end: after.end })
}

pub proof fn members_are_step(file: File, record: Record, from: Int, to: Int, before: Reading) {
  require file.has_record(record), file.is_sound(before), 0 <= from <= to <= record.members.size
  decreases (file.fields_from(record), 3, to)
  claim file.is_step(file.read_members(record, from, before), file.read_members(record, to, before))

  if to == 0 { return }
  members_are_step(file, record, min(from, to - 1), to - 1, before)
  previous = file.read_members(record, to - 1, before)
  field_is_step(file, record.members[to - 1], previous)
}

pub proof fn field_is_step(file: File, id: FieldId, before: Reading) {
  require id < file.layout.fields.size, file.is_sound(before)
  decreases (file.layout.fields.size - id, 2, 0)
  claim file.is_step(before, file.read_field(id, before))

  if file.count(file.layout.fields[id].repeat, before.values) is some(count) {
    times_are_step(file, id, count, before)
  }
}

pub proof fn times_are_step(file: File, id: FieldId, count: Int, before: Reading) {
  require id < file.layout.fields.size, file.is_sound(before)
  decreases (file.layout.fields.size - id, 1, max(count, 0))
  claim file.is_step(before, file.read_times(id, count, before))

  if count <= 0 { return }
  times_are_step(file, id, count - 1, before)
  previous = file.read_times(id, count - 1, before)
  once_is_step(file, id, previous)
}

pub proof fn once_is_step(file: File, id: FieldId, before: Reading) {
  require id < file.layout.fields.size, file.is_sound(before)
  decreases (file.layout.fields.size - id, 0, 0)
  claim file.is_step(before, file.read_once(id, before))

  if file.layout.fields[id].content is :record(record) { record_is_step(file, record, before) }
}
