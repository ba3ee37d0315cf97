import ./layout { Layout }
import ./layout_parser

// Reads a layout in which semicolons stand for line breaks.
pub fn layout_of(lines: Str) -> Layout {
  layout_parser.parse(lines.replace(";", "\n")) catch mistake { panic("{mistake.message}") }
}
