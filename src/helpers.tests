// What several files of tests share.
import file_details
import io
import unix { Metadata }
import ./layout { Layout }
import ./layout_parser

// Reads a layout in which semicolons stand for line breaks.
pub fn layout_of(lines: Str) -> Layout {
  layout_parser.parse(lines.replace(";", "\n")) catch mistake { panic("{mistake.message}") }
}

// Returns the lines of the saved list, without its heading.
pub fn listed_changes() -> List<Text> {
  io.read_text("a.bin.changes").lines()[1..].map(line => "{line}")
}

pub fn details(path: Path) -> Metadata {
  file_details.metadata(path, false) else panic("it's missing")
}

// README.md's first example.
pub const radio_bytes: [u8] = embed "../example/radio.bin"
pub const radio_layout: Str = embed "../example/radio.layout"

// README.md's example of parts and choices.
pub const mode_layout = """
  mode u16 big \{
    locked  bit 15 (no 0, yes 1)
    band    bits 7..9 (vhf 0, uhf 1, air 2)
    trim    bits 3..6 signed
    count   bits 0..1
  }
  steps[mode.count] u8
  power i8 (auto -1, low 0, high 0x10)
  check u8 = sum
  """

pub const mode_bytes: List<u8> = [0xa5, 0x6e, 0x0a, 0x14, 0x10, 0x41]

// A text, a count, a part and a right checksum, with one byte after them.
pub const settings_layout = """
  name text 4
  n u8
  steps[n] u8
  mode u8 \{
    band bits 0..1 (vhf 0, uhf 1, air 2)
  }
  check u8 = sum
  """

pub const settings_bytes: List<u8> = [0x41, 0x00, 0x7a, 0xff, 0x02, 0x0a, 0x14, 0x06, 0xe0, 0x99]
