// The grid of bytes: a column of offsets, one of hex and one of text.
import extra/tui { Color, Frame, Style }
import ./app { App, Pane }
import ./span { Span }

// How each row of the grid is arranged.
pub data Grid { offset_digits: Size, row_bytes: RowBytes }

pub type RowBytes = Int where 4 <= it <= 16

// Returns the widest grid that fits in so many columns, or else the narrowest that there is.
pub fn Grid.fitting(columns: Int, file_size: Size) -> Grid {
  var grid = Grid { offset_digits: file_size.hex(4).size, row_bytes: 16 }
  while grid.row_bytes >= 8 and grid.width() > columns { grid.row_bytes /= 2 }
  grid
}

pub fn Grid.width(self) -> Size { @text_column(@row_bytes) }

// There's a wider gap after every four bytes.
fn Grid.hex_column(self, index: Size) -> Size { @offset_digits + 2 + 3 * index + index / 4 }

fn Grid.text_column(self, index: Size) -> Size { @hex_column(@row_bytes) + index }

// Returns the first row to show, which is the nearest to `top_row` that keeps the cursor in view.
pub fn Grid.scrolled(self, top_row: Size, cursor: Size, rows: Size) -> Size {
  cursor_row = cursor / @row_bytes
  min(max(top_row, cursor_row - rows + 1), cursor_row)
}

pub fn Grid.draw(self, edit frame: Frame, app: App, top_row: Size) {
  if app.size() == 0 { frame.put(0, 0, "The file is empty.", Style { dim: true }) }

  field = app.selected_row()?.span
  first = top_row * @row_bytes
  for offset in first..min(first + frame.rows * @row_bytes, app.size()) {
    (row, index) = (offset / @row_bytes - top_row, offset % @row_bytes)
    byte = app.document.current.bytes[offset]
    hex = if offset == app.cursor and app.first_digit is some(digit) {
      "{digit.hex(1)}_"
    } else {
      byte.hex(2)
    }

    if index == 0 {
      frame.put(0, row, offset.hex(@offset_digits), Style { dim: true })
    }

    frame.put(@hex_column(index), row, hex, cell_style(app, field, offset, :hex))
    frame.put(@text_column(index), row, glyph(byte), cell_style(app, field, offset, :text))
  }
}

fn glyph(byte: u8) -> Text {
  if byte is ' '..='~' { "{Char(byte)}" } else { "." }
}

// `field` is where the selected field is.
fn cell_style(app: App, field: Span?, offset: Size, column: Pane) -> Style {
  is_cursor = offset == app.cursor
  is_changed = app.document.is_changed(offset)
  is_in_field = field is some(span) and span.has(offset)
  is_cut_short = app.document.current.placement.is_cut_short(offset)
  Style {
    color: cell_color(is_changed, is_cut_short, is_in_field),
    bold: is_changed,
    reverse: is_cursor and app.pane == column,
    underline: is_cursor or is_in_field,
  }
}

table cell_color(is_changed: Bool, is_cut_short: Bool, is_in_field: Bool) -> Color {
  true | _    | _    => :yellow
  _    | true | _    => :red
  _    | _    | true => :cyan
  _    | _    | _    => :usual
}
