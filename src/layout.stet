// A user's description of a file. README.md gives the syntax, which src/layout_parser.stet reads.
import ./checksum { Method }
import ./number { Format }

// A position in `Layout.fields`.
pub type FieldId = Size

pub type Length = Size where it >= 1

// What one value is.
pub type Kind = number(Format) | text(Length) | bytes(Length)

pub fn Kind.width(self) -> Length {
  match self {
    :number(format) => format.width
    :text(length) | :bytes(length) => length
  }
}

// `counted_by` names an earlier field, which holds one unsigned number.
pub type Repeat = once | times(u64) | counted_by(FieldId)

// Says that `field` is a checksum of the fields from `first` to `last`, which are in its record.
pub data ChecksumRule {
  field: FieldId,
  format: Format,
  method: Method,
  first: FieldId,
  last: FieldId,
}

pub fn ChecksumRule.covers(self, other: FieldId) -> Bool {
  other != @field and @first <= other <= @last
}

// Fields that follow one another with no gaps. Each of `checksums` comes after any that it covers.
pub data Record { members: List<FieldId> = [], checksums: List<ChecksumRule> = [] }

pub type Content = value(Kind) | record(Record)

pub data Field { name: Text, repeat: Repeat, content: Content }

// `fields` has the fields of all the records, and `top` is the record that the file starts with.
pub data Layout { fields: List<Field> = [], top: Record = Record {} }
