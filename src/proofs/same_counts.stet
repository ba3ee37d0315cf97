// Two files are read alike if they have the same counts. In each lemma, `all` is every value that
// the first file turns out to have.
part of reading

spec fn File.has_same_counts(self, other: File, all: [Value]) -> Bool {
  opaque

  other.layout == @layout and other.bytes.size == @bytes.size and every value in all {
    not layout.is_count(@layout.fields, value.field) or every offset in 0..@bytes.size {
      not value.extent.start <= offset < value.extent.end or @bytes[offset] == other.bytes[offset]
    }
  }
}

proof fn records_agree(a: File, b: File, all: [Value], record: Record, before: Reading) {
  require a.has_same_counts(b, all), a.layout == b.layout, a.has_record(record), a.is_sound(before)
  require a.read_record(record, before).values.is_prefix_of(all)
  decreases (a.fields_from(record), 4, 0)
  claim b.read_record(record, before) == a.read_record(record, before)
  claim every offset: Int {
    b.indexes_in_members(record, record.members.size, before, offset)
      == a.indexes_in_members(record, record.members.size, before, offset)
  }

  sums_keep_values(a, record, record.checksums.size, before)
  members_agree(a, b, all, record, record.members.size, before)
  sums_agree(a, b, record, record.checksums.size, before)
}

proof fn sums_keep_values(file: File, record: Record, count: Int, before: Reading) {
  require file.has_record(record), 0 <= count <= record.checksums.size
  decreases count
  claim file.add_sums(record, count, before).values
    == file.read_members(record, record.members.size, before).values
  claim file.add_sums(record, count, before).end
    == file.read_members(record, record.members.size, before).end

  if count > 0 { sums_keep_values(file, record, count - 1, before) }
}

proof fn sums_agree(a: File, b: File, record: Record, count: Int, before: Reading) {
  require a.layout == b.layout, a.has_record(record), 0 <= count <= record.checksums.size
  require every done in 0..=record.members.size {
    b.read_members(record, done, before) == a.read_members(record, done, before)
  }

  decreases count
  claim b.add_sums(record, count, before) == a.add_sums(record, count, before)

  if count == 0 { return }
  sums_agree(a, b, record, count - 1, before)
}

proof fn members_agree(
  a: File,
  b: File,
  all: [Value],
  record: Record,
  count: Int,
  before: Reading,
) {
  require a.has_same_counts(b, all), a.layout == b.layout, a.has_record(record), a.is_sound(before)
  require 0 <= count <= record.members.size
  require a.read_members(record, count, before).values.is_prefix_of(all)
  decreases (a.fields_from(record), 3, count)
  claim every done in 0..=count {
    b.read_members(record, done, before) == a.read_members(record, done, before)
  }

  claim every offset: Int {
    b.indexes_in_members(record, count, before, offset)
      == a.indexes_in_members(record, count, before, offset)
  }

  if count == 0 { return }
  members_are_step(a, record, 0, count - 1, before)
  members_are_step(a, record, count - 1, count, before)
  members_agree(a, b, all, record, count - 1, before)
  fields_agree(a, b, all, record.members[count - 1], a.read_members(record, count - 1, before))
}

proof fn fields_agree(a: File, b: File, all: [Value], id: FieldId, before: Reading) {
  require a.has_same_counts(b, all),
    a.layout == b.layout,
    id < a.layout.fields.size,
    a.is_sound(before)
  require a.read_field(id, before).values.is_prefix_of(all)
  decreases (a.layout.fields.size - id, 2, 0)
  claim b.read_field(id, before) == a.read_field(id, before)
  claim every offset: Int {
    b.indexes_in_field(id, before, offset) == a.indexes_in_field(id, before, offset)
  }

  counts_agree(a, b, all, id, before.values)
  if a.count(a.layout.fields[id].repeat, before.values) is some(count) {
    times_agree(a, b, all, id, count, before)
  }
}

proof fn counts_agree(a: File, b: File, all: [Value], id: FieldId, values: [Value]) {
  require a.has_same_counts(b, all), id < a.layout.fields.size, values.is_prefix_of(all)

  spec repeat = a.layout.fields[id].repeat
  claim b.count(repeat, values) == a.count(repeat, values)
}

proof fn times_agree(a: File, b: File, all: [Value], id: FieldId, count: Int, before: Reading) {
  require a.has_same_counts(b, all),
    a.layout == b.layout,
    id < a.layout.fields.size,
    a.is_sound(before)
  require a.read_times(id, count, before).values.is_prefix_of(all)
  decreases (a.layout.fields.size - id, 1, max(count, 0))
  claim b.read_times(id, count, before) == a.read_times(id, count, before)
  claim every offset: Int {
    b.indexes_in_times(id, count, before, offset) == a.indexes_in_times(id, count, before, offset)
  }

  if count <= 0 { return }
  previous = a.read_times(id, count - 1, before)
  once_is_step(a, id, previous)
  times_agree(a, b, all, id, count - 1, before)
  if not previous.is_past_end and a.layout.fields[id].content is :record(record) {
    records_agree(a, b, all, record, previous)
  }
}
