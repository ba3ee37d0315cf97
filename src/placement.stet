// Lays a layout over a file's bytes, to find where each value is.
part proofs/placement, proofs/instances

import ./checksum { Checksum }
import ./layout { ChecksumRule, Choice, FieldId, Kind, Layout, Record, Repeat, Shape }
import ./reading { Entry, Extent, File, Reading, Sum, Value }
import ./span { Span }

// The values of one field that lie wholly in the file. However many there are, they make one run.
data Run { field: FieldId, parent: Size?, kind: Kind, start: Size, first_row: Size }

fn Run.rows_per_value(self, layout: Layout) -> Int { 1 + layout.fields[@field].parts.size }

// One repetition of a record. `parent`, here and in a Run, is a position in `Placement.instances`.
data Instance { field: FieldId, parent: Size?, index: u64 }

// There's a row for each value in the file, in order, with a row for each of its parts after it.
// Then there's one for each overrun.
pub type Placement {
  runs: List<Run> = [],
  instances: List<Instance> = [],
  // How many rows fit in the file, and where the last of them ends.
  pub readonly fitting_rows: Size = 0,
  pub readonly end: Size = 0,
  // The names of what runs past the end of the file, such as "port" or "gains[3..9]".
  pub readonly overruns: List<Text> = [],
  // The checksums that are in the file with all that they cover. Each comes after any that it
  // covers.
  pub readonly checksums: List<Checksum> = [],
}

// A row that runs past the end has no slot, and `span` is what's in the file of it, if any. A
// part's row has the span of its whole number.
pub data Row { name: Text, span: Span, slot: Slot? }

// A whole value or a part that's in the file, and so can be shown, set and put back.
pub data Slot { field: FieldId, shape: Shape, choices: [Choice] }

// What tells one checksum from another, wherever it is. For "banks[1].rows[2].check", that's the
// field `check` and the indexes 1 and 2. A record that isn't repeated has the index 0.
pub data ChecksumId { field: FieldId, indexes: List<Int> }

// Whether this has the values and the checksums that the reading has, and is flagged exactly if
// that ran past the end.
pub spec fn Placement.follows(self, layout: Layout, reading: Reading) -> Bool {
  @end == reading.end
    and @overruns.is_empty() == not reading.is_past_end
    and @fitting_rows == reading.entries(layout).size
    and runs_hold(layout, @runs, reading.entries(layout), reading.end)
    and are_same_sums(@checksums, reading.sums)
}

// Whether this follows the file's reading, and has each value in the records that that does.
pub spec fn Placement.is_of(self, file: File) -> Bool {
  @follows(file.layout, reading.of(file.layout, file.bytes)) and @has_indexes(file)
}

// Whether just these bytes of the file hold this checksum.
pub spec fn ChecksumId.is_at(self, span: Span, file: File) -> Bool {
  opaque

  file.layout.is_checksum(@field)
    and @indexes == file.indexes_at(span.start)
    and any value in reading.of(file.layout, file.bytes).values {
      value.field == @field and value.extent == extent(span)
    }
}

pub spec fn are_same_sums(checksums: [Checksum], sums: [Sum]) -> Bool {
  checksums.size == sums.size and every index, checksum in checksums {
    sum = sums[index]
    extent(checksum.own) == sum.own
      and extent(checksum.range) == sum.range
      and checksum.format == sum.rule.format
      and checksum.method == sum.rule.method
  }
}

pub spec fn extent(span: Span) -> Extent { Extent { start: span.start, end: span.end } }

pub fn place(layout: Layout, bytes: [u8]) -> Placement {
  claim result.is_of(File { layout, bytes })

  var walk = Walk { layout, bytes, spans: List.filled(layout.fields.size, none) }
  walk.place_record(layout.top, none, proof_only(Reading {}))
  walk.placed
}

pub fn Placement.row_count(self) -> Size { @fitting_rows + @overruns.size }

// Whether this byte of the file is in a value that runs past the end.
pub fn Placement.is_cut_short(self, offset: Size) -> Bool {
  offset >= @end and not @overruns.is_empty()
}

// Returns the row that this byte of the file belongs to, or none if the layout ends before it.
// That's never a part's row.
pub fn Placement.row_at(self, layout: Layout, offset: Size) -> Size? {
  if offset >= @end {
    return if @overruns.is_empty() { none } else { @fitting_rows }
  }

  run = @run_at(offset)
  run.first_row + (offset - run.start) / run.kind.width() * run.rows_per_value(layout)
}

fn Placement.run_at(self, offset: Size) -> Run {
  @runs[@runs.partition_point(each => each.start <= offset) - 1]
}

// Returns the checksum that's stored in just these bytes, if there is one. Its range may run past
// the end.
pub fn Placement.checksum_in(self, layout: Layout, span: Span) -> ChecksumId? {
  if span.start >= @end { return none }

  run = @run_at(span.start)
  width = run.kind.width()
  is_one_value = (span.start - run.start) % width == 0 and span.end - span.start == width
  if not is_one_value or not layout.is_checksum(run.field) { return none }
  ChecksumId { field: run.field, indexes: collect_indexes(@instances, run.parent) }
}

// An instance comes after the one that it's in.
fn collect_indexes(instances: [Instance], innermost: Size?) -> List<Int> {
  claim result == indexes_of(instances, innermost)

  position = innermost else return []
  var indexes = collect_indexes(instances[..position], instances[position].parent)
  indexes.push(Int(instances[position].index))
  indexes
}

pub proof fn checksum_is_found(placed: Placement, layout: Layout, bytes: [u8], span: Span) {
  spec read = reading.of(layout, bytes)

  require placed.follows(layout, read)

  claim if placed.checksum_in(layout, span) returns found {
    (found is not none) == read.has_checksum_in(layout, extent(span))
  }

  reading.values_are_apart(layout, bytes)
  reading.entries_are_values(layout, read.values)
  if span.start < placed.end { byte_is_in_its_run(placed, layout, read, span.start) }
}

pub proof fn checksum_is_known(placed: Placement, file: File, span: Span, id: ChecksumId) {
  require placed.is_of(file)

  claim if placed.checksum_in(file.layout, span) returns found {
    (found == id) == id.is_at(span, file)
  }

  read = reading.of(file.layout, file.bytes)
  reading.values_are_apart(file.layout, file.bytes)
  reading.entries_are_values(file.layout, read.values)
  if span.start < placed.end {
    byte_is_in_its_run(placed, file.layout, read, span.start)
    run_has_indexes(placed, file, span.start)
  }
}

pub fn Placement.row(self, layout: Layout, file_size: Size, row: Size) -> Row {
  if row >= @fitting_rows {
    span = Span { start: if row == @fitting_rows { @end } else { file_size }, end: file_size }
    return Row { name: @overruns[row - @fitting_rows], span, slot: none }
  }

  run = @runs[@runs.partition_point(each => each.first_row <= row) - 1]
  (index, below) = (
    (row - run.first_row) / run.rows_per_value(layout),
    (row - run.first_row) % run.rows_per_value(layout),
  )
  start = run.start + index * run.kind.width()
  span = Span { start, end: start + run.kind.width() }
  name = @name(layout, run.field, run.parent, "{index}")
  field = layout.fields[run.field]
  if below == 0 {
    slot = Slot { field: run.field, shape: :whole(run.kind), choices: field.choices }
    return Row { name, span, slot }
  }

  part = field.parts[below - 1]
  :number(format) = run.kind else panic("only a number has parts")
  slot = Slot { field: run.field, shape: :part(format, part.bits), choices: part.choices }
  Row { name: "{name}.{part.name}", span, slot }
}

// The rows are the values that were read, with their parts, and then those that are flagged.
pub spec fn Row.shows(self, layout: Layout, reading: Reading, index: Size) -> Bool {
  entry = reading.entries(layout).get(index) else return @slot is none
  @slot is some(slot)
    and slot.field == entry.value.field
    and extent(@span) == entry.value.extent
    and match slot.shape {
      :whole(kind) => entry.part is none and entry.value.kind == kind
      :part(format, bits) => entry.part is some(part)
        and entry.value.kind == :number(format)
        and layout.fields.get(entry.value.field) is some(field)
        and field.parts.get(part) is some(declared)
        and bits == declared.bits
    }
}

pub proof fn row_shows_its_value(
  placed: Placement,
  reading: Reading,
  layout: Layout,
  file_size: Size,
  index: Size,
) {
  require placed.follows(layout, reading)

  claim if placed.row(layout, file_size, index) returns row { row.shows(layout, reading, index) }
}

// A byte's row is the whole value that it's in. Beyond the last value, it's the first row that's
// flagged.
pub spec fn is_row_at(row: Size?, layout: Layout, reading: Reading, offset: Size) -> Bool {
  if offset >= reading.end {
    return if reading.is_past_end {
      row is some(index) and index == reading.entries(layout).size
    } else {
      row is none
    }
  }

  row is some(index)
    and reading.entries(layout).get(index) is some(entry)
    and entry.part is none
    and entry.value.extent.start <= offset < entry.value.extent.end
}

pub proof fn byte_is_in_its_row(placed: Placement, layout: Layout, reading: Reading, offset: Size) {
  require placed.follows(layout, reading)

  claim if placed.row_at(layout, offset) returns row { is_row_at(row, layout, reading, offset) }

  if offset < placed.end { byte_is_in_its_run(placed, layout, reading, offset) }
}

// Returns a name such as "channels[2].gains[0]". `indexes` goes in the last pair of brackets.
fn Placement.name(self, layout: Layout, id: FieldId, parent: Size?, indexes: Str) -> Text {
  field = layout.fields[id]
  name = if field.repeat is :once { "{field.name}" } else { "{field.name}[{indexes}]" }
  position = parent else return name
  outer = @instances[position]
  "{@name(layout, outer.field, outer.parent, "{outer.index}")}.{name}"
}

type Walk {
  layout: read Layout,
  bytes: [u8],
  // Where each field was last placed, or none if it ran past the end.
  spans: List<Span?>,
  placed: Placement = Placement {},
}

fn Walk.is_past_end(self) -> Bool { not @placed.overruns.is_empty() }

// Here and below, `before` is what had been read when the call began.
fn Walk.place_record(edit self, record: Record, parent: Size?, before: ProofOnly<Reading>) {
  spec file = old @file()
  proved require file.has_record(record) and @follows(before) and file.is_sound(before)
  proved require @is_inside(parent) and file.is_record_in(@indexes(parent), record, before)
  claim @follows(file.read_record(record, before))
  claim @continues(old self, @layout.fields.size - file.fields_from(record))

  for done, id in record.members {
    invariant @follows(file.read_members(record, done, before))
    invariant @keeps_indexes(old self)

    spec so_far = file.read_members(record, done, before)
    spec earlier = self
    proof reading.members_are_step(file, record, 0, done, before)
    proof indexes_stay(old @placed.instances, @placed.instances, parent)
    proof reading.member_is_in(file, @indexes(parent), record, done, before)
    start = @placed.end
    @place_field(id, parent, proof_only(so_far))
    @spans[id] = if @is_past_end() { none } else { Span { start, end: @placed.end } }
    proof member_is_placed(file, record, done, before, earlier.spans, @spans)
  }

  for done, rule in record.checksums {
    invariant @follows(file.add_sums(record, done, before))
    invariant @keeps_indexes(old self)

    proof extents_are_found(@spans, file, record, done, before)
    if @locate(rule) is some(found) { @placed.checksums.push(found) }
  }
}

fn Walk.locate(self, rule: ChecksumRule) -> Checksum? {
  range = Span { start: (try @spans[rule.first]).start, end: (try @spans[rule.last]).end }
  Checksum { own: try @spans[rule.field], range, format: rule.format, method: rule.method }
}

fn Walk.place_field(edit self, id: FieldId, parent: Size?, before: ProofOnly<Reading>) {
  spec file = old @file()
  proved require id < @layout.fields.size and @follows(before) and file.is_sound(before)
  proved require @is_inside(parent) and file.is_field_in(@indexes(parent), id, before)
  claim @placed.follows(@layout, file.read_field(id, before))
  claim has_counts(@spans, file, file.read_field(id, before), id)
  claim @continues(old self, id)

  proof reading.field_is_step(file, id, before)
  field = @layout.fields[id]
  count = @count(field.repeat) else return @flag(id, parent, "?")
  proof reading.times_are_step(file, id, count, before)
  prove file.read_field(id, before) == file.read_times(id, count, before)
  reached = match field.content {
    :value(kind) => @place_values(id, parent, kind, count, before)
    :record(record) => @place_records(id, parent, record, count, before)
  }

  if reached < count {
    last = count - 1
    @flag(id, parent, if reached == last { "{last}" } else { "{reached}..{last}" })
  }
}

// Returns none if the count is in a field that is itself past the end.
fn Walk.count(self, repeat: Repeat) -> u64? {
  match repeat {
    :once => 1
    :times(count) => count
    :counted_by(id, part) => {
      span = try @spans[id]
      :value(:number(format)) = @layout.fields[id].content else panic("a count is a number")
      whole = u64(format.decode(@bytes[span.start..span.end]))
      if part is some(bits) { u64(bits.decode(whole)) } else { whole }
    }
  }
}

// Places the values that fit, flags one that is cut short, and returns how many are dealt with.
fn Walk.place_values(
  edit self,
  field: FieldId,
  parent: Size?,
  kind: Kind,
  count: u64,
  before: ProofOnly<Reading>,
) -> u64 {
  spec file = old @file()
  spec after = file.read_times(field, count, before)
  proved require field < @layout.fields.size and @layout.fields[field].content == :value(kind)
  proved require @follows(before) and file.is_sound(before)
  proved require @is_inside(parent) and file.are_times_in(@indexes(parent), field, count, before)
  claim @placed.follows(@layout, Reading { ..after, is_past_end: @is_past_end() })
  claim after.is_past_end == (@is_past_end() or result < count)
  claim has_counts(@spans, file, after, field)
  claim @continues(old self, field)

  proof reading.times_are_step(file, field, count, before)
  if @is_past_end() { return 0 }

  room = (@bytes.size - @placed.end) / kind.width()
  fitting = min(count, u64(room))
  proof values_fit(file, field, kind, count, before)
  prove after.values.size == before.values.size + fitting
  if fitting > 0 {
    run = Run { field, parent, kind, start: @placed.end, first_row: @placed.fitting_rows }

    @placed.runs.push(run)
    @placed.fitting_rows += Int(fitting) * run.rows_per_value(@layout)
    @placed.end += Int(fitting) * kind.width()
    proof run_has_its_entries(@layout, run, before.values, after.values, Int(fitting))
    proof one_more_run(@layout, old @placed.runs, run, before, after)
    proof run_keeps_indexes(file, @placed.instances, old @placed.runs, run, @placed.end)
  }

  if fitting == count or @placed.end == @bytes.size { return fitting }
  @flag(field, parent, "{fitting}")
  fitting + 1
}

// Places records up to the first that runs past the end, and returns how many are dealt with. Each
// turn of the loop uses some of the file or is the last, so a huge count costs nothing.
fn Walk.place_records(
  edit self,
  field: FieldId,
  parent: Size?,
  record: Record,
  count: u64,
  before: ProofOnly<Reading>,
) -> u64 {
  spec file = old @file()
  proved require field < @layout.fields.size and @layout.fields[field].content == :record(record)
  proved require @follows(before) and file.is_sound(before)
  proved require @is_inside(parent) and file.are_times_in(@indexes(parent), field, count, before)
  claim @follows(file.read_times(field, count, before))
  claim result == count or @is_past_end()
  claim @continues(old self, field)

  var index: u64 = 0
  while index < count {
    // The walk has got as far as reading `index` records does.
    invariant index <= count and @follows(file.read_times(field, index, before))

    spec so_far = file.read_times(field, index, before)
    proof reading.record_is_step(file, record, so_far)
    proof rest_add_nothing(file, field, index, count, before)
    prove file.read_times(field, index + 1, before) == file.read_record(record, so_far)
    (start, overrun_count) = (@placed.end, @placed.overruns.size)
    instance = Instance { field, parent, index }
    proof reading.repetition_is_in(file, @indexes(parent), field, record, index, count, before)
    proof instance_keeps_indexes(file, @placed, instance)
    @placed.instances.push(instance)
    @place_record(record, @placed.instances.size - 1, proof_only(so_far))
    index += 1
    if @placed.overruns.size > overrun_count { return index }

    // An empty record holds no count of its own, so the rest are empty too.
    if @placed.end == start { break }
  }

  count
}

fn Walk.flag(edit self, field: FieldId, parent: Size?, indexes: Str) {
  @placed.overruns.push(@placed.name(@layout, field, parent, indexes))
}
