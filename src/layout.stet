// A user's description of a file. README.md gives the syntax, which src/layout_parser.stet reads.
import ./bits { Bits }
import ./checksum { Method }
import ./number { Format }

// A position in `Layout.fields`.
pub type FieldId = Size

pub type Length = Size where it >= 1

// What one value is.
pub type Kind = number(Format) | text(Length) | bytes(Length)

pub fn Kind.width(self) -> Length {
  match self {
    :number(format) => format.width
    :text(length) | :bytes(length) => length
  }
}

// How a value is read from its bytes. A part has the bytes of its whole number.
pub type Shape = whole(Kind) | part(Format, Bits)

pub fn Shape.is_number(self) -> Bool { self is :whole(:number(_)) | :part(..) }

// `counted_by` names an earlier field, which holds one unsigned number. The count is all of that,
// or an unsigned part of it.
pub type Repeat = once | times(u64) | counted_by(FieldId, part: Bits?)

// Says that `field` is a checksum of the fields from `first` to `last`, which are in its record.
pub data ChecksumRule {
  field: FieldId,
  format: Format,
  method: Method,
  first: FieldId,
  last: FieldId,
}

pub fn ChecksumRule.covers(self, other: FieldId) -> Bool {
  other != @field and @first <= other <= @last
}

// Fields that follow one another with no gaps. Each of `checksums` comes after any that it covers.
pub data Record { members: List<FieldId> = [], checksums: List<ChecksumRule> = [] }

pub type Content = value(Kind) | record(Record)

// A name for one of the values of a number or a part.
pub data Choice { name: Text, value: i128 }

pub fn Choice.label(self) -> Text { "{@name} ({@value})" }

// Some of the bits of an unsigned number.
pub data Part { name: Text, bits: Bits, choices: List<Choice> = [] }

pub data Field {
  name: Text,
  repeat: Repeat,
  content: Content,
  parts: List<Part> = [],
  choices: List<Choice> = [],
}

// `fields` has the fields of all the records, and `top` is the record that the file starts with.
pub data Layout { fields: List<Field> = [], top: Record = Record {} }
  where is_valid_record(fields, top, 0)
    and every id, field in fields { is_valid_field(fields, id, field) }

// The parser refuses a text that would break these rules, and the proofs about placing rest on
// them.
pub fn is_valid_field(fields: [Field], id: FieldId, field: Field) -> Bool {
  if field.repeat is :counted_by(counter, _) and unsigned_format(fields, counter) is none {
    return false
  }

  :record(record) = field.content else return true
  is_valid_record(fields, record, id + 1)
}

pub fn is_valid_record(fields: [Field], record: Record, lowest: Int) -> Bool {
  (members, rules) = (record.members, record.checksums)
  (every index, id in members {
    lowest <= id < fields.size and every earlier in 0..index { members[earlier] < id }
  })
    and every index, rule in rules {
      members.has(rule.field)
        and members.has(rule.first)
        and members.has(rule.last)
        and rule.first <= rule.last
        and unsigned_format(fields, rule.field) == rule.format
        and not is_count(fields, rule.field)
        and every earlier in 0..index {
          rules[earlier].field != rule.field and not rules[earlier].covers(rule.field)
        }
    }
}

// Returns the field's format if it holds a single unsigned number.
pub fn unsigned_format(fields: [Field], id: FieldId) -> Format? {
  field = try fields.get(id)
  :value(:number(format)) = field.content else return none
  if field.repeat is :once and not format.is_signed { format } else { none }
}

pub fn Layout.is_checksum(self, id: FieldId) -> Bool {
  @top.has_checksum(id)
    or @fields.any(field => field.content is :record(record) and record.has_checksum(id))
}

fn Record.has_checksum(self, id: FieldId) -> Bool { @checksums.any(rule => rule.field == id) }

pub fn is_count(fields: [Field], id: FieldId) -> Bool {
  fields.any(field => field.repeat is :counted_by(counter, _) and counter == id)
}
