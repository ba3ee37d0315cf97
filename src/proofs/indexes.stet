// Follows a byte's indexes from the top record down to its value. In each lemma, `outer` has the
// indexes of the records that have been entered so far.
part of reading

pub spec fn File.is_record_in(self, outer: [Int], record: Record, before: Reading) -> Bool {
  opaque

  require @has_record(record)

  every offset in before.end..@read_members(record, record.members.size, before).end {
    @indexes_at(offset) == outer + @indexes_in_members(record, record.members.size, before, offset)
  }
}

pub spec fn File.is_field_in(self, outer: [Int], id: FieldId, before: Reading) -> Bool {
  opaque

  require id < @layout.fields.size

  count = @count(@layout.fields[id].repeat, before.values) else return true
  @are_times_in(outer, id, count, before)
}

pub spec fn File.are_times_in(
  self,
  outer: [Int],
  id: FieldId,
  count: Int,
  before: Reading,
) -> Bool {
  opaque

  require id < @layout.fields.size

  every offset in before.end..@read_times(id, count, before).end {
    @indexes_at(offset) == outer + @indexes_in_times(id, count, before, offset)
  }
}

pub proof fn member_is_in(file: File, outer: [Int], record: Record, index: Int, before: Reading) {
  require file.has_record(record), file.is_sound(before), 0 <= index < record.members.size
  require file.is_record_in(outer, record, before)
  claim file.is_field_in(outer, record.members[index], file.read_members(record, index, before))

  members_are_step(file, record, 0, index, before)
  member_is_found(file, record, index, record.members.size, before)
}

proof fn member_is_found(file: File, record: Record, index: Int, count: Int, before: Reading) {
  require file.has_record(record), file.is_sound(before), 0 <= index < count <= record.members.size
  decreases count

  spec previous = file.read_members(record, index, before)
  spec end = file.read_members(record, index + 1, before).end
  claim end <= file.read_members(record, count, before).end
  claim every offset in previous.end..end {
    file.indexes_in_members(record, count, before, offset)
      == file.indexes_in_field(record.members[index], previous, offset)
  }

  members_are_step(file, record, index + 1, count, before)
  if count > index + 1 { member_is_found(file, record, index, count - 1, before) }
}

pub proof fn repetition_is_in(
  file: File,
  outer: [Int],
  id: FieldId,
  record: Record,
  index: Int,
  count: Int,
  before: Reading,
) {
  require id < file.layout.fields.size, file.layout.fields[id].content == :record(record)
  require file.is_sound(before), 0 <= index < count, file.are_times_in(outer, id, count, before)
  claim file.is_record_in(outer + [index], record, file.read_times(id, index, before))

  previous = file.read_times(id, index, before)
  times_are_step(file, id, index, before)
  sums_keep_values(file, record, record.checksums.size, previous)
  repetition_is_found(file, id, index, count, before)
}

proof fn repetition_is_found(file: File, id: FieldId, index: Int, count: Int, before: Reading) {
  require id < file.layout.fields.size, file.is_sound(before), 0 <= index < count
  decreases count

  spec end = file.read_times(id, index + 1, before).end
  claim end <= file.read_times(id, count, before).end
  claim every offset in 0..end {
    file.indexes_in_times(id, count, before, offset)
      == file.indexes_in_times(id, index + 1, before, offset)
  }

  if count == index + 1 { return }
  repetition_is_found(file, id, index, count - 1, before)
  once_is_step(file, id, file.read_times(id, count - 1, before))
}
