// Arranges the screen, and passes on its keys.
import extra/term_ui as ui
import extra/tui { Style }
import ./app { App }
import ./grid { Grid }
import ./keys
import ./layout { Choice }
import ./side_panel

// The room around the grid that its border, its padding and the lines below it take.
const margin_columns = 4
const margin_rows = 4

// The status line, and the prompt or the help below it.
const bottom_rows = 2

const min_panel_columns = 34

// What a prompt's label leaves for a gap, the longest number and the cursor.
const min_input_columns = 22

const help = "Tab pane  Enter set  ^R put back  ^G go to  ^Z undo  ^Y redo  ^S save  ^Q quit"
const how_to_go_on = "Typing and pasting have stopped. Press Esc or an arrow key to go on."

// What the view keeps from one key to the next.
pub data Screen { app: App, top_row: Size = 0 }

pub fn show(edit screen: Screen) {
  ui.with_size((columns, rows) => {
    edit app = screen.app

    var grid = Grid.fitting(columns - margin_columns - min_panel_columns, rows, app.size())
    box_rows = side_panel.field_box_rows(app, columns - margin_columns - grid.width())

    // The choices may have all the room that the Field box and the last two lines leave.
    choices = choice_lines(open_choices(app), columns, max(rows - box_rows - bottom_rows, 1))
    grid.rows = max(rows - margin_rows - choices.size, 1)
    ui.intercept_keys(event => keys.handle(edit app, event, grid))

    // A key that isn't UTF-8 can't be intercepted.
    ui.on_event(event => event is :unknown(_) and keys.handle(edit app, event, grid))

    screen.top_row = grid.scrolled(screen.top_row, app.cursor)

    title = if app.needs_save() { "{app.file_name} (unsaved)" } else { app.file_name }

    // Left to themselves, the boxes would push the prompt off a short screen.
    height: ui.Length = if choices.is_empty() {
      :auto
    } else {
      :fixed(max(rows - choices.size - bottom_rows, 0))
    }

    ui.row(height: height, () => {
      ui.panel(title, width: :fixed(grid.width() + margin_columns), padding: (1, 0), () => {
        ui.canvas((edit frame) => grid.draw(edit frame, app, screen.top_row))
      })

      side_panel.show(app)
    })

    for line in choices { ui.label(line, style: Style { color: :cyan }) }
    status_line(app)
    bottom_line(edit app, columns)
  })
}

fn open_choices(app: App) -> [Choice] {
  if app.prompt is some(prompt) { prompt.choices } else { [] }
}

// Wraps as many choices as fit, and ends in an ellipsis if there are more.
fn choice_lines(choices: [Choice], columns: Size, max_lines: Size) -> List<Text> {
  var lines = List<Text>()
  for index, choice in choices {
    label = choice.label()
    kept_for_ellipsis = if lines.size == max_lines and index + 1 < choices.size { 2 } else { 0 }
    if lines.last() is some(last) and last.size + 2 + label.size + kept_for_ellipsis <= columns {
      lines[lines.size - 1].add("  {label}")
    } else if lines.size < max_lines {
      lines.push(label)
    } else {
      lines[lines.size - 1].add(" …")
      break
    }
  }

  lines
}

fn status_line(app: App) {
  if app.question is some(question) {
    // A question wraps, so that no name in it is cut short.
    return ui.text(question.wording(), style: Style { color: :yellow, bold: true })
  }

  match app.notice {
    some(:info(text)) => ui.label(text, style: Style { color: :green })
    some(:error(text)) => ui.label(text, style: Style { color: :red, bold: true })
    none => ui.row(gap: 2, () => {
      if app.warning() is some(text) { ui.label(text, style: Style { color: :red, bold: true }) }
      ui.label(summary(app), width: :fill)
    })
  }
}

fn summary(app: App) -> Text {
  size = app.size().with_noun("byte", "bytes")
  "At 0x{app.cursor.hex(4)} ({app.cursor}) of {size}, {app.document.current.changes.size} changed"
}

fn bottom_line(edit app: App, columns: Size) {
  if app.typing is :stopped {
    return ui.label(how_to_go_on, style: Style { color: :yellow })
  }

  edit prompt = app.prompt else return ui.label(help, style: Style { dim: true })
  label_columns = max(columns - min_input_columns, columns / 2)
  label = if prompt.purpose is :go_to {
    prompt.label
  } else {
    side_panel.shorten_name(prompt.label, label_columns)
  }

  ui.row(gap: 1, () => {
    ui.label(label, style: Style { color: :cyan, bold: true }, width: :at_most(label_columns))
    _ = ui.text_input("prompt", edit prompt.text, placeholder: "Esc cancels")
  })
}
