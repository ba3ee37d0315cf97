// Reads the text of a layout, which has one declaration on each line.
import ./bits { Bit, Bits }
import ./checksum { Method }
import ./layout { ChecksumRule, Choice, Field, FieldId, Kind, Layout, Length, Part, Record, Repeat }
import ./number { ByteOrder, Format }

// Records are placed by recursion, so their depth needs a limit.
const max_nesting = 100

const no_parts = "these braces have no parts in them"
const only_unsigned_has_parts = "only an unsigned number can have parts"
const only_numbers_have_choices = "only a number or a part can have choices"
const parts_and_choices = "a number can't have both parts and choices"

pub data Mistake { line_number: Size, message: Text }

// A record whose closing brace hasn't been read, and the one that it's in.
type OpenRecord { field: FieldId, line_number: Size, outer: Record }

// A number whose parts are being read.
type OpenNumber { field: FieldId, line_number: Size, format: Format }

// A checksum may name fields that come after it, so its range is looked up when its record ends.
type DeclaredChecksum { field: FieldId, line_number: Size, method: Method, range: Text? }

type Parser {
  fields: List<Field> = [],
  record: Record = Record {},
  open: List<OpenRecord> = [],
  open_number: OpenNumber? = none,
  checksums: List<DeclaredChecksum> = [],
  order: ByteOrder = :little,
  line_number: Size = 0,
}

pub fn parse(text: Str) -> Layout {
  var parser = Parser {}
  for index, line in text.lines() {
    parser.line_number = index + 1
    (declaration, _comment) = line.cut('#')
    parser.read_declaration(declaration)
  }

  if parser.open_number is some(unclosed) { fail unclosed.mistake("these braces are never closed") }

  if parser.open.last() is some(unclosed) {
    fail Mistake { line_number: unclosed.line_number, message: "this record is never closed" }
  }

  parser.finish_checksums()
  Layout { fields: parser.fields, top: parser.record }
}

fn Parser.mistake(self, message: Str) -> Mistake { Mistake { line_number: @line_number, message } }

fn Parser.read_declaration(edit self, text: Str) {
  (declared, choice_list) = @cut_choices(text)
  if @open_number is some(whole) {
    return @read_line_of_parts(whole, declared.words().list(), choice_list)
  }

  match declared.cut('=') {
    (field, some(formula)) => @add_checksum(field.words().list(), formula.words().list())
    (_, none) => @read_line_of_record(declared.words().list(), choice_list)
  }
}

// Returns what comes before a line's parentheses, and what's inside them, if it has any.
fn Parser.cut_choices(self, text: Str) -> (Str, Str?) {
  from text

  (before, some(rest)) = text.cut('(') else return (text, none)
  (list, some(after)) = rest.cut(')') else fail @mistake("these parentheses are never closed")
  outside = "{before} {after}"
  if outside.has('=') { fail @mistake("a checksum can't have choices") }
  if outside.has('{') or outside.has('}') {
    has_parts = @open_number is not none or type_before_brace(outside.words().list()) is not none
    fail @mistake(if has_parts { parts_and_choices } else { only_numbers_have_choices })
  }

  if not after.is_blank() { fail @mistake("choices come at the end of their line") }
  if before.is_blank() {
    fail @mistake("choices go on the line of their number or part")
  }

  (before, list)
}

fn Parser.read_line_of_record(edit self, words: [Str], choice_list: Str?) {
  match words {
    [] => {}
    ["order", "little"] if choice_list is none => @order = :little
    ["order", "big"] if choice_list is none => @order = :big
    [`}`] => @close_record()
    [head, .., `{`] => match type_before_brace(words) {
      some(type_words) => @open_parts(head, @read_kind(type_words))
      none => @open_record(head)
    }
    [_, _, .., `{}`] | [_, _, .., `{`, `}`] => fail @mistake(no_parts)
    [_, "bit" | "bits", ..] if choice_list is none => fail @mistake(only_unsigned_has_parts)
    [head, ..] => @add_value(head, @read_kind(words[1..]), choice_list)
  }
}

// Returns the words between a line's name and its brace. A number has its type there, and a record
// has nothing.
fn type_before_brace(words: [Str]) -> [Str]? {
  [_name, _type, .., _brace] = words else return none
  words[1..words.size - 1]
}

fn Parser.add_value(edit self, head: Str, kind: Kind, choice_list: Str?) {
  if choice_list is not none and kind is not :number(_) { fail @mistake(only_numbers_have_choices) }

  field = @add_field(head, :value(kind))
  if kind is :number(format) {
    @fields[field].choices = @read_choices(choice_list, format.lowest(), format.highest())
  }
}

fn Parser.open_record(edit self, head: Str) {
  if @open.size == max_nesting {
    fail @mistake("records can only be nested {max_nesting} deep")
  }

  field = @add_field(head, :record(Record {}))
  outer = replace(edit @record, Record {})
  @open.push(OpenRecord { field, line_number: @line_number, outer })
}

fn Parser.close_record(edit self) {
  closed = @open.pop() else fail @mistake("there's no record to close")
  @finish_checksums()
  @fields[closed.field].content = :record(replace(edit @record, closed.outer))
}

fn Parser.open_parts(edit self, head: Str, kind: Kind) {
  :number(format) = kind else fail @mistake(only_unsigned_has_parts)
  if format.is_signed { fail @mistake(only_unsigned_has_parts) }

  field = @add_field(head, :value(kind))
  @open_number = OpenNumber { field, line_number: @line_number, format }
}

fn Parser.read_line_of_parts(edit self, whole: OpenNumber, words: [Str], choice_list: Str?) {
  match words {
    [] => {}
    [`}`] => {
      if @fields[whole.field].parts.is_empty() { fail whole.mistake(no_parts) }
      @open_number = none
    }
    [name, ..] => {
      bits = @read_bits(whole.format, words[1..])
      choices = @read_choices(choice_list, bits.lowest(), bits.highest())
      @add_part(whole.field, Part { name, bits, choices })
    }
  }
}

fn Parser.read_bits(self, format: Format, words: [Str]) -> Bits {
  is_signed = words.last() == "signed"
  (low, high) = match if is_signed { words[..words.size - 1] } else { words } {
    ["bit", word] => (@read_bit(format, word), @read_bit(format, word))
    ["bits", range] if range.cut_text("..") is (first, some(last)) =>
      (@read_bit(format, first), @read_bit(format, last))
    else => fail @bad_part()
  }

  if low > high { fail @mistake("this part runs backward") }
  Bits { low, high, is_signed }
}

fn Parser.read_bit(self, format: Format, word: Str) -> Bit {
  top = 8 * format.width - 1
  bit = read_in_range(word, 0, top, @bad_part())
    else fail @mistake("this part lies outside its number, which has bits 0..{top}")
  Int(bit)
}

fn Parser.bad_part(self) -> Mistake {
  @mistake("expected a name and its bits, such as bit 7 or bits 0..3 signed, or a closing brace")
}

fn Parser.add_part(edit self, whole: FieldId, take part: Part) {
  @check_name(part.name)
  for earlier in @fields[whole].parts {
    if earlier.name == part.name { fail @mistake("there's already a part named {part.name}") }
    if earlier.bits.overlaps(part.bits) {
      fail @mistake("this part shares a bit with {earlier.name}")
    }
  }

  @fields[whole].parts.push(part)
}

fn Parser.read_choices(self, choice_list: Str?, lowest: i128, highest: i128) -> List<Choice> {
  list = choice_list else return []
  if list.is_blank() { fail @mistake("these parentheses have no choices in them") }

  var choices = List<Choice>(), names = Set<Text>(), values = Set<i128>()
  for item in list.split(',') {
    [name, written] = item.words().list() else fail @bad_choice()
    @check_name(name)
    value = read_in_range(written, lowest, highest, @bad_choice())
      else fail @mistake("{name} doesn't fit, since the range is {lowest} to {highest}")
    if names.has(name) { fail @mistake("there's already a choice named {name}") }
    if values.has(value) {
      fail @mistake("there's already a choice with the value {value}")
    }

    names.add(name)
    values.add(value)
    choices.push(Choice { name, value })
  }

  choices
}

fn Parser.bad_choice(self) -> Mistake { @mistake("expected choices such as (off 0, on 1)") }

// `head` is NAME or NAME[COUNT].
fn Parser.add_field(edit self, head: Str, take content: layout.Content) -> FieldId {
  (name, brackets) = head.cut('[')
  @check_name(name)
  if @find_in(@record, name) is not none { fail @mistake("there's already a field named {name}") }

  repeat: Repeat = if brackets is some(rest) { @read_repeat(rest) } else { :once }
  id = @fields.size
  @fields.push(Field { name, repeat, content })
  @record.members.push(id)
  id
}

fn Parser.check_name(self, word: Str) {
  if not is_name(word) {
    fail @mistake("a name has letters, digits and underscores, and can't start with a digit")
  }
}

// Returns none for a number outside the range, and fails with `malformed` for any other word.
fn read_in_range(word: Str, lowest: i128, highest: i128, malformed: Mistake) -> i128? {
  value = number.parse(word) catch error {
    match error {
      :malformed => fail malformed
      :too_large => return none
    }
  }

  if lowest <= value <= highest { value } else { none }
}

fn is_name(word: Str) -> Bool {
  first = word.get(0) else return false
  not first.is_digit()
    and word.bytes.all(byte => byte.is_letter() or byte.is_digit() or byte == '_')
}

fn Parser.read_kind(self, words: [Str]) -> Kind {
  match words {
    ["text", length] => :text(@read_length(length))
    ["bytes", length] => :bytes(@read_length(length))
    [name] => :number(@read_format(name, @order))
    [name, "little"] => :number(@read_format(name, :little))
    [name, "big"] => :number(@read_format(name, :big))
    else => fail @bad_type()
  }
}

fn Parser.read_format(self, name: Str, order: ByteOrder) -> Format {
  Format.from_name(name, order) else fail @bad_type()
}

fn Parser.bad_type(self) -> Mistake {
  @mistake("expected a name and a type, such as u8, i32 big, text 8 or bytes 4")
}

fn Parser.read_length(self, word: Str) -> Length {
  length = Length.of(number.parse(word)) catch _ { none }
  length else fail @mistake("expected a length from 1 to {Size.largest()}")
}

// `rest` is what follows the opening bracket.
fn Parser.read_repeat(self, rest: Str) -> Repeat {
  count = rest.strip_suffix("]") else fail @mistake("expected NAME[COUNT], with no spaces")
  (name, part_name) = count.cut('.')
  if not is_name(name) {
    times = u64.of(number.parse(count)) catch _ { none }
    return :times(times else fail @mistake("a count is an unsigned number or a field's name"))
  }

  id = @find_visible(name) else fail @mistake("there's no earlier field named {name}")
  if layout.unsigned_format(@fields, id) is none {
    fail @mistake("{name} can't be a count, since it isn't one unsigned number")
  }

  // Otherwise, rewriting a checksum could move it.
  if @checksums.any(declared => declared.field == id) {
    fail @mistake("a checksum can't be a count")
  }

  wanted = part_name else return :counted_by(id, none)
  bits = @find_part(id, wanted) else fail @mistake("there's no part named {count}")
  if bits.is_signed { fail @mistake("{count} can't be a count, since it's signed") }
  :counted_by(id, bits)
}

fn Parser.find_in(self, record: Record, name: Str) -> FieldId? {
  record.members.first_where(id => @fields[id].name == name)
}

// Looks in the current record, and then in those around it from the inside out.
fn Parser.find_visible(self, name: Str) -> FieldId? {
  @find_in(@record, name) else @open.filter_map(open => @find_in(open.outer, name)).last()
}

fn Parser.find_part(self, whole: FieldId, name: Str) -> Bits? {
  @fields[whole].parts.first_where(each => each.name == name)?.bits
}

// `words` come before the equals sign, and `formula` after it.
fn Parser.add_checksum(edit self, words: [Str], formula: [Str]) {
  if words.has(`{`) or formula.has(`{`) { fail @mistake("a checksum can't have parts") }

  [head, ..] = words else fail @bad_type()
  field = @add_field(head, :value(@read_kind(words[1..])))
  method = Method.all.first_where(each => formula.size <= 2 and formula.first() == each.keyword)
    else fail @mistake("expected sum, -sum or ~sum, and perhaps FIRST..LAST")

  @checksums.push(DeclaredChecksum {
    field,
    line_number: @line_number,
    method,
    range: formula.get(1),
  })
}

// Gives the current record its checksums, each after those that it covers.
fn Parser.finish_checksums(edit self) {
  var waiting = @checksums
    .filter(declared => @record.members.has(declared.field))
    .map(declared => (declared, @resolve(declared)))
  while waiting.first() is some((first, _)) {
    ready =
      waiting.find_where(((_, rule)) => not waiting.any(((_, other)) => rule.covers(other.field)))
    (_, rule) = waiting.remove(ready else fail first.mistake("checksums can't cover each other"))
    @record.checksums.push(rule)
  }
}

fn Parser.resolve(self, declared: DeclaredChecksum) -> ChecksumRule {
  field = declared.field
  format = layout.unsigned_format(@fields, field)
    else fail declared.mistake("a checksum is one unsigned number")
  (first, last) = @resolve_range(declared)
  if first > last { fail declared.mistake("this range runs backward") }
  if first == field and last == field { fail declared.covers_nothing() }
  ChecksumRule { field, format, method: declared.method, first, last }
}

fn Parser.resolve_range(self, declared: DeclaredChecksum) -> (FieldId, FieldId) {
  range = declared.range else {
    previous =
      @record.members.last_where(id => id < declared.field) else fail declared.covers_nothing()
    return (@record.members[0], previous)
  }

  (first, last) = range.cut_text("..")
  for end in [first, last else first] {
    (name, some(part_name)) = end.cut('.') else continue
    if @find_visible(name) is some(whole) and @find_part(whole, part_name) is not none {
      fail declared.mistake("a part can't be an end of a checksum's range")
    }
  }

  (some(first_id), some(last_id)) = (@find_in(@record, first), @find_in(@record, last else first))
    else fail declared.mistake("a checksum's range has to name fields of its own record")

  (first_id, last_id)
}

fn OpenNumber.mistake(self, message: Str) -> Mistake {
  Mistake { line_number: @line_number, message }
}

fn DeclaredChecksum.mistake(self, message: Str) -> Mistake {
  Mistake { line_number: @line_number, message }
}

fn DeclaredChecksum.covers_nothing(self) -> Mistake {
  @mistake("this checksum covers no other field")
}
