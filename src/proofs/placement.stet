// How a walk, which places a whole run of values at once, keeps up with the reading.
part of placement

spec fn Walk.file(self) -> File { File { layout: @layout, bytes: @bytes } }

spec fn Walk.follows(self, reading: Reading) -> Bool {
  @placed.follows(@layout, reading) and has_counts(@spans, @file(), reading, -1)
}

// Whether this walk goes on from an earlier one, and has moved none of the fields before `first`.
spec fn Walk.continues(self, earlier: Walk, first: Int) -> Bool {
  @layout == earlier.layout
    and @bytes == earlier.bytes
    and @placed.overruns.size >= earlier.placed.overruns.size
    and @keeps_indexes(earlier)
    and @spans.size == earlier.spans.size
    and every id in 0..@spans.size { id >= first or @spans[id] == earlier.spans[id] }
}

// Each field that could be a count, except `skipped`, has the span that it was last read from.
spec fn has_counts(spans: [Span?], file: File, so_far: Reading, skipped: Int) -> Bool {
  spans.size == file.layout.fields.size and every id, span in spans {
    if not so_far.is_past_end
        and id != skipped
        and layout.unsigned_format(file.layout.fields, id) is some(format) {
      if span is some(found) {
        reading.latest(so_far.values, id)
          == Value { field: id, kind: :number(format), extent: extent(found) }
      } else {
        reading.latest(so_far.values, id) is none
      }
    } else {
      true
    }
  }
}

spec fn is_at(span: Span?, place: Extent?) -> Bool {
  if span is some(found) { place == extent(found) } else { place is none }
}

// Each of a record's first `count` members has the span that it was read from.
spec fn has_extents(
  spans: [Span?],
  file: File,
  record: Record,
  count: Int,
  before: Reading,
) -> Bool {
  require file.has_record(record)

  spans.size == file.layout.fields.size and every index, id in record.members {
    index >= count or is_at(spans[id], file.extent_of(record, id, before))
  }
}

proof fn member_is_placed(
  file: File,
  record: Record,
  done: Int,
  before: Reading,
  earlier: [Span?],
  spans: [Span?],
) {
  require file.has_record(record), 0 <= done < record.members.size

  spec id = record.members[done]
  spec so_far = file.read_members(record, done, before)
  spec after = file.read_field(id, so_far)

  require has_extents(earlier, file, record, done, before), has_counts(spans, file, after, id)
  require every other in 0..id { spans[other] == earlier[other] }
  require is_at(
    spans[id],
    if after.is_past_end { none } else { Extent { start: so_far.end, end: after.end } },
  )

  claim has_extents(spans, file, record, done + 1, before)
  claim has_counts(spans, file, after, -1)
}

proof fn extents_are_found(
  spans: [Span?],
  file: File,
  record: Record,
  index: Int,
  before: Reading,
) {
  require file.has_record(record), has_extents(spans, file, record, record.members.size, before)
  require 0 <= index < record.checksums.size

  spec rule = record.checksums[index]
  claim is_at(spans[rule.field], file.extent_of(record, rule.field, before))
  claim is_at(spans[rule.first], file.extent_of(record, rule.first, before))
  claim is_at(spans[rule.last], file.extent_of(record, rule.last, before))
}

spec fn nth_value(field: FieldId, kind: Kind, start: Int, index: Int) -> Value {
  at = start + index * kind.width()
  Value { field, kind, extent: Extent { start: at, end: at + kind.width() } }
}

// How many entries each of the run's values has.
spec fn Run.step(self, layout: Layout) -> Int { 1 + reading.part_count(layout, @field) }

spec fn Run.nth_entry(self, layout: Layout, index: Int) -> Entry {
  below = index % @step(layout)
  Entry {
    value: nth_value(@field, @kind, @start, index / @step(layout)),
    part: if below == 0 { none } else { below - 1 },
  }
}

// Whether the run has the entries from its first row up to `next_row`, which end at `next_start`.
spec fn Run.holds(self, layout: Layout, entries: [Entry], next_row: Int, next_start: Int) -> Bool {
  count = (next_row - @first_row) / @step(layout)
  @first_row < next_row <= entries.size
    and next_row == @first_row + count * @step(layout)
    and next_start == @start + count * @kind.width()
    and every row in @first_row..next_row { entries[row] == @nth_entry(layout, row - @first_row) }
}

// Whether the runs, one after another, are these entries.
spec fn runs_hold(layout: Layout, runs: [Run], entries: [Entry], end: Int) -> Bool {
  opaque

  last = runs.last() else return entries.size == 0 and end == 0
  runs[0].first_row == 0
    and runs[0].start == 0
    and last.holds(layout, entries, entries.size, end)
    and every index in 1..runs.size {
      runs[index - 1].holds(layout, entries, runs[index].first_row, runs[index].start)
    }
}

proof fn runs_are_whole(layout: Layout, runs: [Run], reading: Reading) {
  require runs_hold(layout, runs, reading.entries(layout), reading.end)
  claim every index, run in runs {
    if index + 1 < runs.size {
      run.holds(layout, reading.entries(layout), runs[index + 1].first_row, runs[index + 1].start)
    } else {
      run.holds(layout, reading.entries(layout), reading.entries(layout).size, reading.end)
    }
  }
}

// Listing `count` values of a run adds the run's entries.
proof fn run_has_its_entries(
  layout: Layout,
  run: Run,
  before: [Value],
  after: [Value],
  count: Int,
) {
  require count >= 0, before.is_prefix_of(after), after.size == before.size + count
  require every index in before.size..after.size {
    after[index] == nth_value(run.field, run.kind, run.start, index - before.size)
  }

  decreases count

  spec earlier = reading.entries_of(layout, before)
  spec all = reading.entries_of(layout, after)
  claim earlier.is_prefix_of(all) and all.size == earlier.size + count * run.step(layout)
  claim every row in earlier.size..all.size {
    all[row] == run.nth_entry(layout, row - earlier.size)
  }

  if count == 0 { return }
  run_has_its_entries(layout, run, before, after[..after.size - 1], count - 1)
}

proof fn one_more_run(layout: Layout, runs: [Run], run: Run, before: Reading, after: Reading) {
  require runs_hold(layout, runs, before.entries(layout), before.end),
    before.entries(layout).is_prefix_of(after.entries(layout))
  require run.first_row == before.entries(layout).size, run.start == before.end
  require run.holds(layout, after.entries(layout), after.entries(layout).size, after.end)
  claim runs_hold(layout, runs + [run], after.entries(layout), after.end)
}

// Repeating a value reads as many as there's room for.
proof fn values_fit(file: File, id: FieldId, kind: Kind, count: Int, before: Reading) {
  require id < file.layout.fields.size, file.layout.fields[id].content == :value(kind)
  require count >= 0, not before.is_past_end, before.end <= file.bytes.size
  decreases count

  spec after = file.read_times(id, count, before)
  spec fitting = after.values.size - before.values.size
  claim 0 <= fitting <= count
    and after.is_past_end == (fitting < count)
    and after.sums == before.sums
  claim after.end == before.end + fitting * kind.width() and after.end <= file.bytes.size
  claim if after.is_past_end { after.end + kind.width() > file.bytes.size }
  claim every row in before.values.size..after.values.size {
    after.values[row] == nth_value(id, kind, before.end, row - before.values.size)
  }

  claim every other in 0..file.layout.fields.size {
    other == id or reading.latest(after.values, other) == reading.latest(before.values, other)
  }

  if count > 0 { values_fit(file, id, kind, count - 1, before) }
}

// After a repetition that runs past the end, or that reads nothing, the rest make no difference.
proof fn rest_add_nothing(file: File, id: FieldId, index: Int, count: Int, before: Reading) {
  require id < file.layout.fields.size, 0 <= index < count
  decreases count

  spec after = file.read_times(id, index + 1, before)
  claim if after.is_past_end or after == file.read_times(id, index, before) {
    file.read_times(id, count, before) == after
  }

  if count > index + 1 { rest_add_nothing(file, id, index, count - 1, before) }
}

proof fn byte_is_in_its_run(placed: Placement, layout: Layout, reading: Reading, offset: Size) {
  require placed.follows(layout, reading), offset < placed.end

  claim if placed.run_at(offset) returns run {
    index = (offset - run.start) / run.kind.width()
    run.start <= offset
      and reading.entries(layout).get(run.first_row + index * run.step(layout)) is some(entry)
      and entry.value == nth_value(run.field, run.kind, run.start, index)
      and entry.part is none
  }

  runs_are_whole(layout, placed.runs, reading)
}
