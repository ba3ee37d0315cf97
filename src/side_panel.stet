// The side panel, which decodes the field under the cursor and lists the fields around it.
import extra/term_ui as ui
import extra/tui { Frame, Style }
import ./app { App }
import ./layout { Shape }
import ./placement { Slot }
import ./values

// Apart from the name, the Field box has three lines and its border.
const other_box_rows = 5

// What a box's border and padding take of its width.
const box_margin = 4

// The Field box grows to give a name of this size whole.
const whole_name_size = 90

// Every key draws the panel again, so it only looks this far to see if the rest of a field is
// zeros.
const max_padding = 65_536

const muted = Style { dim: true }
const alarm = Style { color: :red, bold: true }

// Returns the rows that the Field box takes if it can, in a panel that's this wide.
pub fn field_box_rows(app: App, columns: Int) -> Size {
  name_size = if app.selected_row() is some(row) { min(row.name.size, whole_name_size) } else { 1 }
  other_box_rows + name_size.ceil_div(max(columns - box_margin, 1))
}

// On a screen with no room for `box_rows`, the name gives up all its lines but one.
pub fn show(app: App, box_rows: Size) {
  ui.with_size((_, rows) => {
    name_rows = max(min(box_rows, rows) - other_box_rows, 1)
    ui.panel("Field", height: :fixed(other_box_rows + name_rows), padding: (1, 0), () => {
      ui.with_size(
        (inner_columns, inner_rows) => details(app, inner_columns, inner_rows, name_rows)
      )
    })

    ui.panel("Layout", padding: (1, 0), () => ui.canvas((edit frame) => draw_rows(edit frame, app)))
  })
}

fn details(app: App, columns: Size, rows: Size, name_rows: Size) {
  row = app.selected_row() else return ui.label("The layout ends before here.", style: muted)
  for line in shorten_name(row.name, columns * name_rows).char_list().chunks(max(columns, 1)) {
    ui.label(Text.from_chars(line), style: Style { color: :cyan, bold: true })
  }

  // If more were drawn, the ellipsis for what doesn't fit would go over the name's end.
  if rows <= name_rows { return }

  slot = row.slot else return ui.label("Runs past the end of the file", style: alarm)

  (type_name, range) = describe(slot.shape)
  ui.label(value_text(slot, app.document.bytes_in(row.span), columns), style: Style { bold: true })
  ui.label("{type_name} at 0x{row.span.start.hex(4)}", style: muted)
  if app.document.correction(row) is some(value) {
    ui.label("Should be {value}", style: alarm)
  } else if range is some((lowest, highest)) {
    ui.label("{lowest} to {highest}", style: muted)
  }
}

// Returns what the Field box calls a value's type, and its range if it's a number.
fn describe(shape: Shape) -> (Text, (i128, i128)?) {
  match shape {
    :whole(:number(format)) => {
      order = if format.width == 1 { "" } else { " {format.order.name}-endian" }
      ("{format.name()}{order}", (format.lowest(), format.highest()))
    }
    :whole(:text(length)) => ("text {length}", none)
    :whole(:bytes(length)) => ("bytes {length}", none)
    :part(format, bits) => ("{bits.name()} of {format.name()}", (bits.lowest(), bits.highest()))
  }
}

// Only decodes as much of a long field as could be seen in so many columns.
fn value_text(slot: Slot, bytes: [u8], columns: Size) -> Text {
  if slot.shape.is_number() { return values.show(slot.shape, bytes, slot.choices) }

  start = bytes.first_items(columns)
  rest = bytes[start.size..]
  more = if rest.size > max_padding or rest.any(byte => byte != 0) { "…" } else { "" }
  text = values.show(slot.shape, start) + more
  if slot.shape is :whole(:text(_)) { "\"{text}\"" } else { text }
}

// Draws as many rows as fit, with the selected one near the middle.
fn draw_rows(edit frame: Frame, app: App) {
  count = app.row_count()
  middle = app.selected else count
  first = max(0, min(middle - frame.rows / 2, count - frame.rows))
  for index in first..min(first + frame.rows, count) {
    row = app.document.row(index)
    is_selected = app.selected == index
    is_wrong = app.document.correction(row) is not none
    style = Style {
      color: if row.slot is none or is_wrong { :red } else if is_selected { :cyan } else { :usual },
      bold: is_selected,
      reverse: is_selected and app.pane is :fields,
    }

    mark = if is_wrong { "! " } else { "" }
    value = match row.slot {
      some(slot) => value_text(slot, app.document.bytes_in(row.span), frame.columns)
      none => "! past the end"
    }

    frame.put(0, index - first, spread(row.name, mark + value, frame.columns), style)
  }
}

// Puts the name on the left and the value on the right. A value that's cut ends in an ellipsis, so
// that part of a number can't be taken for all of it.
fn spread(name: Str, value: Str, columns: Size) -> Text {
  shown_value = shorten(value, max(columns - name.size - 1, columns / 2))
  name_columns = columns - shown_value.char_count()
  shorten_name(name, name_columns - 1).pad_end(name_columns) + shown_value
}

fn shorten(text: Str, columns: Int) -> Text {
  if text.char_count() <= columns { return text }
  if columns < 1 { "" } else { "{text.first_bytes(columns - 1)}…" }
}

// A name that's cut loses its start, since it's the end that tells one field from the next.
pub fn shorten_name(name: Str, columns: Int) -> Text {
  if name.size <= columns { return name }
  if columns < 1 { "" } else { "…{name.last_bytes(columns - 1)}" }
}

expect spread("port", "80", 10) == "port    80"
expect spread("port", "1234567890", 10) == "port 1234…"
expect spread("a_long_name", "80", 10) == "…g_name 80"
