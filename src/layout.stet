// A user's description of a file. README.md gives the syntax, which src/layout_parser.stet reads.
import ./number { Format }

// A position in `Layout.fields`.
pub type FieldId = Size

pub type Length = Size where it >= 1

// What one value is.
pub type Kind = number(Format) | text(Length) | bytes(Length)

pub fn Kind.width(self) -> Length {
  match self {
    :number(format) => format.width
    :text(length) | :bytes(length) => length
  }
}

// `counted_by` names an earlier field, which holds one unsigned number.
pub type Repeat = once | times(u64) | counted_by(FieldId)

// Fields that follow one another with no gaps.
pub data Record { members: List<FieldId> = [] }

pub type Content = value(Kind) | record(Record)

pub data Field { name: Text, repeat: Repeat, content: Content }

// `fields` has the fields of all the records, and `top` is the record that the file starts with.
pub data Layout { fields: List<Field> = [], top: Record = Record {} }
