// Lays a layout over a file's bytes, to find where each value is.
import ./checksum { Checksum }
import ./layout { ChecksumRule, FieldId, Kind, Layout, Record, Repeat }
import ./span { Span }

// The values of one field that lie wholly in the file. However many there are, they make one run.
data Run { field: FieldId, parent: Size?, kind: Kind, start: Size, first_row: Size }

// One repetition of a record. `parent`, here and in a Run, is a position in `Placement.instances`.
data Instance { field: FieldId, parent: Size?, index: u64 }

// There's a row for each value in the file, in order, and then one for each overrun.
pub type Placement {
  runs: List<Run> = [],
  instances: List<Instance> = [],
  // How many values fit in the file, and where the last of them ends.
  pub readonly value_count: Size = 0,
  pub readonly end: Size = 0,
  // The names of what runs past the end of the file, such as "port" or "gains[3..9]".
  pub readonly overruns: List<Text> = [],
  // The checksums that are in the file with all that they cover. Each comes after any that it
  // covers.
  pub readonly checksums: List<Checksum> = [],
}

// `kind` is none if the row runs past the end. `span` is then the part that's in the file, if any.
pub data Row { name: Text, span: Span, kind: Kind? }

pub fn place(layout: Layout, bytes: [u8]) -> Placement {
  var walk = Walk { layout, bytes, spans: List.filled(layout.fields.size, none) }
  walk.place_record(layout.top, none)
  walk.placed
}

pub fn Placement.row_count(self) -> Size { @value_count + @overruns.size }

// Whether this byte of the file is in a value that runs past the end.
pub fn Placement.is_cut_short(self, offset: Size) -> Bool {
  offset >= @end and not @overruns.is_empty()
}

// Returns the row that this byte of the file belongs to, or none if the layout ends before it.
pub fn Placement.row_at(self, offset: Size) -> Size? {
  if offset >= @end {
    return if @overruns.is_empty() { none } else { @value_count }
  }

  run = @runs[@runs.partition_point(each => each.start <= offset) - 1]
  run.first_row + (offset - run.start) / run.kind.width()
}

pub fn Placement.row(self, layout: Layout, file_size: Size, row: Size) -> Row {
  if row >= @value_count {
    span = Span { start: if row == @value_count { @end } else { file_size }, end: file_size }
    return Row { name: @overruns[row - @value_count], span, kind: none }
  }

  run = @runs[@runs.partition_point(each => each.first_row <= row) - 1]
  index = row - run.first_row
  start = run.start + index * run.kind.width()
  Row {
    name: @name(layout, run.field, run.parent, "{index}"),
    span: Span { start, end: start + run.kind.width() },
    kind: run.kind,
  }
}

// Returns a name such as "channels[2].gains[0]". `indexes` goes in the last pair of brackets.
fn Placement.name(self, layout: Layout, id: FieldId, parent: Size?, indexes: Str) -> Text {
  field = layout.fields[id]
  name = if field.repeat is :once { "{field.name}" } else { "{field.name}[{indexes}]" }
  position = parent else return name
  outer = @instances[position]
  "{@name(layout, outer.field, outer.parent, "{outer.index}")}.{name}"
}

type Walk {
  layout: read Layout,
  bytes: [u8],
  // Where each field was last placed, or none if it ran past the end.
  spans: List<Span?>,
  placed: Placement = Placement {},
}

fn Walk.is_past_end(self) -> Bool { not @placed.overruns.is_empty() }

fn Walk.place_record(edit self, record: Record, parent: Size?) {
  for id in record.members {
    start = @placed.end
    @place_field(id, parent)
    @spans[id] = if @is_past_end() { none } else { Span { start, end: @placed.end } }
  }

  for rule in record.checksums {
    if @locate(rule) is some(found) { @placed.checksums.push(found) }
  }
}

fn Walk.locate(self, rule: ChecksumRule) -> Checksum? {
  range = Span { start: (try @spans[rule.first]).start, end: (try @spans[rule.last]).end }
  Checksum { own: try @spans[rule.field], range, format: rule.format, method: rule.method }
}

fn Walk.place_field(edit self, id: FieldId, parent: Size?) {
  field = @layout.fields[id]
  count = @count(field.repeat) else return @flag(id, parent, "?")
  reached = match field.content {
    :value(kind) => @place_values(id, parent, kind, count)
    :record(record) => @place_records(id, parent, record, count)
  }

  if reached < count {
    last = count - 1
    @flag(id, parent, if reached == last { "{last}" } else { "{reached}..{last}" })
  }
}

// Returns none if the count is in a field that is itself past the end.
fn Walk.count(self, repeat: Repeat) -> u64? {
  match repeat {
    :once => 1
    :times(count) => count
    :counted_by(id) => {
      span = try @spans[id]
      :value(:number(format)) = @layout.fields[id].content else panic("a count is a number")
      u64(format.decode(@bytes[span.start..span.end]))
    }
  }
}

// Places the values that fit, flags one that is cut short, and returns how many are dealt with.
fn Walk.place_values(edit self, field: FieldId, parent: Size?, kind: Kind, count: u64) -> u64 {
  if @is_past_end() { return 0 }

  room = (@bytes.size - @placed.end) / kind.width()
  fitting = min(count, u64(room))
  if fitting > 0 {
    @placed.runs.push(Run {
      field,
      parent,
      kind,
      start: @placed.end,
      first_row: @placed.value_count,
    })

    @placed.value_count += Int(fitting)
    @placed.end += Int(fitting) * kind.width()
  }

  if fitting == count or @placed.end == @bytes.size { return fitting }
  @flag(field, parent, "{fitting}")
  fitting + 1
}

// Places records up to the first that runs past the end, and returns how many are dealt with. Each
// turn of the loop uses some of the file or is the last, so a huge count costs nothing.
fn Walk.place_records(edit self, field: FieldId, parent: Size?, record: Record, count: u64) -> u64 {
  var index: u64 = 0
  while index < count {
    (start, overrun_count) = (@placed.end, @placed.overruns.size)
    @placed.instances.push(Instance { field, parent, index })
    @place_record(record, @placed.instances.size - 1)
    index += 1
    if @placed.overruns.size > overrun_count { return index }

    // An empty record holds no count of its own, so the rest are empty too.
    if @placed.end == start { break }
  }

  count
}

fn Walk.flag(edit self, field: FieldId, parent: Size?, indexes: Str) {
  @placed.overruns.push(@placed.name(@layout, field, parent, indexes))
}
