// Reads the text of a layout, which has one declaration on each line.
import ./layout { Field, FieldId, Kind, Layout, Length, Record, Repeat }
import ./number { ByteOrder, Format }

// Records are placed by recursion, so their depth needs a limit.
const max_nesting = 100

pub data Mistake { line_number: Size, message: Text }

// A record whose closing brace hasn't been read, and the one that it's in.
type OpenRecord { field: FieldId, line_number: Size, outer: Record }

type Parser {
  fields: List<Field> = [],
  record: Record = Record {},
  open: List<OpenRecord> = [],
  order: ByteOrder = :little,
  line_number: Size = 0,
}

pub fn parse(text: Str) -> Layout {
  var parser = Parser {}
  for index, line in text.lines() {
    parser.line_number = index + 1
    (declaration, _comment) = line.cut('#')
    parser.read_line(declaration.words().list())
  }

  if parser.open.last() is some(unclosed) {
    fail Mistake { line_number: unclosed.line_number, message: "this record is never closed" }
  }

  Layout { fields: parser.fields, top: parser.record }
}

fn Parser.mistake(self, message: Str) -> Mistake { Mistake { line_number: @line_number, message } }

fn Parser.read_line(edit self, words: [Str]) {
  match words {
    [] => {}
    ["order", "little"] => @order = :little
    ["order", "big"] => @order = :big
    [`}`] => @close_record()
    [head, `{`] => @open_record(head)
    [head, ..] => _ = @add_field(head, :value(@read_kind(words[1..])))
  }
}

fn Parser.open_record(edit self, head: Str) {
  if @open.size == max_nesting {
    fail @mistake("records can only be nested {max_nesting} deep")
  }

  field = @add_field(head, :record(Record {}))
  outer = replace(edit @record, Record {})
  @open.push(OpenRecord { field, line_number: @line_number, outer })
}

fn Parser.close_record(edit self) {
  closed = @open.pop() else fail @mistake("there's no record to close")
  @fields[closed.field].content = :record(replace(edit @record, closed.outer))
}

// `head` is NAME or NAME[COUNT].
fn Parser.add_field(edit self, head: Str, take content: layout.Content) -> FieldId {
  (name, brackets) = head.cut('[')
  if not is_name(name) {
    fail @mistake("a name has letters, digits and underscores, and can't start with a digit")
  }

  if @find_in(@record, name) is not none { fail @mistake("there's already a field named {name}") }

  repeat: Repeat = if brackets is some(rest) { @read_repeat(rest) } else { :once }
  id = @fields.size
  @fields.push(Field { name, repeat, content })
  @record.members.push(id)
  id
}

fn is_name(word: Str) -> Bool {
  first = word.get(0) else return false
  not first.is_digit()
    and word.bytes.all(byte => byte.is_letter() or byte.is_digit() or byte == '_')
}

fn Parser.read_kind(self, words: [Str]) -> Kind {
  match words {
    ["text", length] => :text(@read_length(length))
    ["bytes", length] => :bytes(@read_length(length))
    [name] => :number(@read_format(name, @order))
    [name, "little"] => :number(@read_format(name, :little))
    [name, "big"] => :number(@read_format(name, :big))
    else => fail @bad_type()
  }
}

fn Parser.read_format(self, name: Str, order: ByteOrder) -> Format {
  Format.from_name(name, order) else fail @bad_type()
}

fn Parser.bad_type(self) -> Mistake {
  @mistake("expected a name and a type, such as u8, i32 big, text 8 or bytes 4")
}

fn Parser.read_length(self, word: Str) -> Length {
  length = Length.of(number.parse(word)) catch _ { none }
  length else fail @mistake("expected a length from 1 to {Size.largest()}")
}

// `rest` is what follows the opening bracket.
fn Parser.read_repeat(self, rest: Str) -> Repeat {
  count = rest.strip_suffix("]") else fail @mistake("expected NAME[COUNT], with no spaces")
  if not is_name(count) {
    times = u64.of(number.parse(count)) catch _ { none }
    return :times(times else fail @mistake("a count is an unsigned number or a field's name"))
  }

  id = @find_visible(count) else fail @mistake("there's no earlier field named {count}")
  if unsigned_format(@fields[id]) is none {
    fail @mistake("{count} can't be a count, since it isn't one unsigned number")
  }

  :counted_by(id)
}

// Returns the field's format if it holds a single unsigned number.
fn unsigned_format(field: Field) -> Format? {
  :value(:number(format)) = field.content else return none
  if field.repeat is :once and not format.is_signed { format } else { none }
}

fn Parser.find_in(self, record: Record, name: Str) -> FieldId? {
  record.members.first_where(id => @fields[id].name == name)
}

// Looks in the current record, and then in those around it from the inside out.
fn Parser.find_visible(self, name: Str) -> FieldId? {
  @find_in(@record, name) else @open.filter_map(open => @find_in(open.outer, name)).last()
}
