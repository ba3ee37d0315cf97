// What each key does.
import extra/term_ui as ui
import extra/tui { Event }
import ./app { App, Question, Typed }
import ./storage { Storage }
import ./values { BadValue }

// How much of the file the grid shows at once.
pub data Page { rows: Size, row_bytes: Size }

// Returns false if the event means nothing to the editor.
pub fn handle(edit app: App, event: Event, page: Page) -> Bool {
  claim never uses files except [files.read, Storage.save]

  // A key saves only if it's a yes to the last question, or if there was nothing to ask.
  claim before Storage.save(_, _) {
    match old app.question {
      some(:save_despite(_, later)) => is_yes(event) and later.is_empty()
      some(:quit_unsaved) => false
      none => App.warning returned none and Storage.warnings returned []
    }
  }

  // A yes leads to the next question, and any other key ends the save. Neither touches the edits.
  claim if old app.question is some(:save_despite(_, later)) and event is :key(..) | :paste(_) {
    identical(app.document, old app.document)
      and if is_yes(event) and not later.is_empty() {
        app.question == :save_despite(later[0], later[1..])
      } else {
        app.question is none
      }
  }

  // Nothing more is written once typing has reached the last byte, or has stopped.
  claim before App.type_bytes(_, _) { old app.typing is :open }

  // Any refusal stops it. After that, more typing changes nothing, not even the reason that's
  // shown.
  claim if is_typing(event) and old app.question is none and old app.prompt is none {
    if old app.typing is :stopped {
      identical(app, old app)
    } else {
      (app.typing is :stopped) == (app.notice is some(:error(_)))
    }
  }

  // Any other kind of key lets it go on.
  claim if event is :key(..) and not is_typing(event) { app.typing is :open }

  typed = typed_by(event)
  if typed is none {
    if event is not :key(..) { return false }
    app.restart_typing()
  }

  if app.question.take() is some(question) {
    answer(edit app, question, event)
    true
  } else if app.prompt is not none {
    handle_in_prompt(edit app, event)
  } else if typed is some(input) {
    app.type_in_pane(input)
    true
  } else {
    handle_command(edit app, event, page)
  }
}

spec fn is_yes(event: Event) -> Bool { event is :key(:char('y' | 'Y'), :plain) }

spec fn is_typing(event: Event) -> Bool {
  match event {
    :key(:char(_), :plain) | :paste(_) => true
    :unknown(bytes) => not bytes.starts_with("\x1b")
    else => false
  }
}

// Returns none for a key of another kind, or an event that isn't a key.
fn typed_by(event: Event) -> Typed? {
  match event {
    :key(:char(char), :plain) => :char(char)
    :paste(text) => :paste(text)
    // Unless it's an escape sequence, it's a key that isn't UTF-8.
    :unknown(bytes) if not bytes.starts_with("\x1b") => :not_utf8
    else => none
  }
}

fn answer(edit app: App, question: Question, event: Event) {
  app.notice = none
  if event is not :key(:char('y' | 'Y'), :plain) { return }

  match question {
    :quit_unsaved => ui.quit()
    :save_despite(_, later) => app.ask_or_save(later)
  }
}

// The keys that this leaves go to the prompt's text input.
fn handle_in_prompt(edit app: App, event: Event) -> Bool {
  // Ctrl-R does nothing here, and doesn't even clear a refusal from the status line.
  if event is :key(:char('r'), :ctrl) { return false }

  app.notice = none
  match event {
    :key(:enter, :plain) => app.submit_prompt()
    // Left alone, Ctrl-C would quit without asking, and Ctrl-Z would suspend.
    :key(:escape, _) | :key(:char('c' | 'q' | 'z'), :ctrl) => app.prompt = none
    :key(:char('s'), :ctrl) => app.refuse("Not saved: press Enter or Esc first.")
    :unknown(_) => app.refuse(BadValue.not_utf8.message())
    else => return false
  }

  true
}

fn handle_command(edit app: App, event: Event, page: Page) -> Bool {
  app.notice = none
  match event {
    :key(:tab, :plain) => app.next_pane()
    :key(:enter, :plain) => app.ask_for_value()
    :key(:char('r'), :ctrl) => app.put_back()
    :key(:char('g'), :ctrl) => app.ask_for_offset()
    :key(:char('z'), :ctrl) => app.undo()
    :key(:char('y'), :ctrl) => app.redo()
    :key(:char('s'), :ctrl) => app.ask_to_save()
    :key(:char('q' | 'c'), :ctrl) => ask_to_quit(edit app)
    _ if app.pane is :fields => return handle_in_fields(edit app, event, page.rows / 2)
    else => return handle_in_grid(edit app, event, page)
  }

  true
}

fn ask_to_quit(edit app: App) {
  if app.needs_save() { app.question = :quit_unsaved } else { ui.quit() }
}

fn handle_in_grid(edit app: App, event: Event, page: Page) -> Bool {
  page_bytes = page.rows * page.row_bytes
  match event {
    :key(:left, :plain) => app.move_by(-1)
    :key(:right, :plain) => app.move_by(1)
    :key(:up, :plain) => app.move_to(app.cursor - page.row_bytes)
    :key(:down, :plain) => app.move_by(page.row_bytes)
    :key(:page_up, :plain) => app.move_by(-page_bytes)
    :key(:page_down, :plain) => app.move_by(page_bytes)
    :key(:home, :plain) => app.move_to(0)
    :key(:end, :plain) => app.move_to(app.size() - 1)
    else => return false
  }

  true
}

fn handle_in_fields(edit app: App, event: Event, page_rows: Size) -> Bool {
  match event {
    :key(:up | :left, :plain) => app.select_by(-1)
    :key(:down | :right, :plain) => app.select_by(1)
    :key(:page_up, :plain) => app.select_by(-page_rows)
    :key(:page_down, :plain) => app.select_by(page_rows)
    :key(:home, :plain) => app.select_by(-app.row_count())
    :key(:end, :plain) => app.select_by(app.row_count())
    else => return false
  }

  true
}
