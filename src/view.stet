// Arranges the screen, and passes on its keys.
import extra/term_ui as ui
import extra/tui { Style }
import ./app { App, Purpose }
import ./grid { Grid }
import ./keys
import ./layout { Choice }
import ./side_panel

// The room around the grid that its border and its padding take.
const margin_columns = 4
const margin_rows = 2

// The status line, and the prompt or the help below it.
const bottom_rows = 2

const min_panel_columns = 34

// What a prompt's label leaves for a gap, the longest number and the cursor.
const min_input_columns = 22

const help = "Tab pane  Enter set  ^R put back  ^G go to  ^Z undo  ^Y redo  ^S save  ^Q quit"
const how_to_go_on = "Typing and pasting have stopped. Press Esc or an arrow key to go on."

// What the view keeps from one key to the next.
pub data Screen { app: App, top_row: Size = 0 }

// How the screen is shared out.
type Areas {
  grid: Grid,
  grid_rows: Size,
  // What the Field box takes, if the screen is tall enough.
  field_box_rows: Size,
  // The height of the grid's box and of the side panel.
  boxes_height: ui.Length,
  choice_lines: List<Text>,
}

// The grid's width comes first. The side panel gets the rest, which settles how tall the Field box
// is. A prompt's choices may then have all the other rows, and the grid has those that they leave.
fn share_out(app: App, columns: Size, rows: Size) -> Areas {
  grid = Grid.fitting(columns - margin_columns - min_panel_columns, app.size())
  field_box_rows = side_panel.field_box_rows(app, columns - margin_columns - grid.width())
  upper_rows = rows - bottom_rows
  choice_lines = wrap_choices(open_choices(app), columns, max(upper_rows - field_box_rows, 1))
  boxes_rows = max(upper_rows - choice_lines.size, 0)
  grid_rows = max(boxes_rows - margin_rows, 1)

  // At :auto the boxes give way to a question that wraps, but always keep two rows for their
  // borders. On the shortest screens, choices need those rows too. There's no question while
  // they're shown, so the height can then be fixed.
  boxes_height: ui.Length = if choice_lines.is_empty() { :auto } else { :fixed(boxes_rows) }
  Areas { grid, grid_rows, field_box_rows, boxes_height, choice_lines }
}

pub fn show(edit screen: Screen) {
  ui.with_size((columns, rows) => {
    edit app = screen.app
    areas = share_out(app, columns, rows)
    grid = areas.grid

    page = keys.Page { rows: areas.grid_rows, row_bytes: grid.row_bytes }
    ui.intercept_keys(event => keys.handle(edit app, event, page))

    // A key that isn't UTF-8 can't be intercepted.
    ui.on_event(event => event is :unknown(_) and keys.handle(edit app, event, page))

    screen.top_row = grid.scrolled(screen.top_row, app.cursor, areas.grid_rows)

    title = if app.needs_save() { "{app.file_name} (unsaved)" } else { app.file_name }

    ui.row(height: areas.boxes_height, () => {
      ui.panel(title, width: :fixed(grid.width() + margin_columns), padding: (1, 0), () => {
        ui.canvas((edit frame) => grid.draw(edit frame, app, screen.top_row))
      })

      side_panel.show(app, areas.field_box_rows)
    })

    for line in areas.choice_lines { ui.label(line, style: Style { color: :cyan }) }
    status_line(app)
    bottom_line(edit app, columns)
  })
}

fn open_choices(app: App) -> [Choice] {
  if app.prompt?.purpose is some(:set(target)) { target.choices } else { [] }
}

// Wraps as many choices as fit, and ends in an ellipsis if there are more.
fn wrap_choices(choices: [Choice], columns: Size, max_lines: Size) -> List<Text> {
  var lines = List<Text>()
  for index, choice in choices {
    label = choice.label()
    kept_for_ellipsis = if lines.size == max_lines and index + 1 < choices.size { 2 } else { 0 }
    if lines.last() is some(last) and last.size + 2 + label.size + kept_for_ellipsis <= columns {
      lines[lines.size - 1].add("  {label}")
    } else if lines.size < max_lines {
      lines.push(label)
    } else {
      lines[lines.size - 1].add(" …")
      break
    }
  }

  lines
}

fn status_line(app: App) {
  if app.question is some(question) {
    // A question wraps, so that no name in it is cut short.
    return ui.text(question.wording(), style: Style { color: :yellow, bold: true })
  }

  match app.notice {
    some(:info(text)) => ui.label(text, style: Style { color: :green })
    some(:error(text)) => ui.label(text, style: Style { color: :red, bold: true })
    none => ui.row(gap: 2, () => {
      if app.warning() is some(text) { ui.label(text, style: Style { color: :red, bold: true }) }
      ui.label(summary(app), width: :fill)
    })
  }
}

fn summary(app: App) -> Text {
  size = app.size().with_noun("byte", "bytes")
  "At 0x{app.cursor.hex(4)} ({app.cursor}) of {size}, {app.document.current.changes.size} changed"
}

fn bottom_line(edit app: App, columns: Size) {
  if app.typing is :stopped {
    return ui.label(how_to_go_on, style: Style { color: :yellow })
  }

  edit prompt = app.prompt else return ui.label(help, style: Style { dim: true })
  label_columns = max(columns - min_input_columns, columns / 2)
  label = prompt_label(prompt.purpose, label_columns)
  ui.row(gap: 1, () => {
    ui.label(label, style: Style { color: :cyan, bold: true }, width: :at_most(label_columns))
    _ = ui.text_input("prompt", edit prompt.text, placeholder: "Esc cancels")
  })
}

fn prompt_label(purpose: Purpose, columns: Size) -> Text {
  match purpose {
    :go_to => "Go to offset:"
    :set(target) => side_panel.shorten_name("{target.name} =", columns)
  }
}
