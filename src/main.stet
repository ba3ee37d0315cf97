// patchgrid FILE LAYOUT
//
// A hex editor that lays a description of the file's records over its bytes.
import cli
import error
import io
import screen_io { ScreenIo }
import system
import terminal
import extra/term_ui as ui
import ./app { App }
import ./document { Document }
import ./layout { Layout }
import ./layout_parser
import ./view { Screen }

// Edits FILE as hex, as text or as the fields that LAYOUT describes.
data Options {
  file: cli.File,
  layout: cli.File,
  changes: cli.File?,  // where to list the changed offsets, in place of ./NAME.changes
}

Options is cli.Cli { file as "FILE", layout as "LAYOUT" }

// A save is the only way that any file is written.
claim never uses files except [files.read, App.save]

// How long the program has to finish after a signal such as SIGTERM. A save that's under way may
// take 5 s of it, and a list that it couldn't write is printed in the rest.
const time_to_stop = 10s

fn read_layout(path: Path) -> Layout {
  // Some editors begin a file with a byte-order mark.
  text = io.read_text(path)
  layout_parser.parse(text.trim_prefix("\u{feff}")) catch mistake {
    fail error.other("{path}: line {mistake.line_number}: {system.unquoted_line(mistake.message)}")
  }
}

fn open(options: Options) -> App {
  file = options.file.path()

  // A pipe or a device may never end, and can't be saved. `io.read` reports a folder itself.
  if io.stat(file) is some(found) and found.kind is not :file | :folder {
    fail io.error(file, :not_file)
  }

  bytes = io.read(file)
  name = (file.name() else panic("a file that was read has a name")).bytes.utf8_lossy()
  list: Path = if options.changes is some(chosen) { chosen.path() } else { "./{name}.changes" }
  if io.is_same_file(list, file) or io.is_same_file(list, options.layout.path()) {
    fail error.other("the list of changes would overwrite an input")
  }

  App(name, file, list, Document(bytes, read_layout(options.layout.path())))
}

// Takes over the terminal, runs the view until it ends, and then puts the terminal back.
fn run_on_terminal(edit screen: Screen) -> ui.Ending {
  options = ui.Options {
    uses_mouse: false,  // Without the mouse, the terminal can still select and copy the hex.
    max_paste_bytes: Size.max_items(),  // A paste is written or refused whole.
  }

  (ending, received) = terminal.full_screen(time_to_stop, device => with ScreenIo = device.io() {
    ui.run(edit screen, options, (edit draft, edit provider) => with ui.View = edit provider {
      view.show(edit draft)
    })
  })

  // If a signal stopped the program, it exits by that signal once main has returned.
  if received is some(signal) { Signals.exit_with_signal(signal) }
  ending
}

fn main() -> u8 {
  // The list holds bytes of the file, which others may have no right to read.
  system.private_file_modes()

  options = cli.read<Options>("patchgrid") catch e { return cli.report(e) }
  opened = open(options) catch e { return io.report(1, "patchgrid: {e}") }
  var screen = Screen { app: opened }
  ending = run_on_terminal(edit screen) catch e {
    return io.report(1, "patchgrid: can't use the terminal: {e}")
  }

  if screen.app.storage.unwritten_list() is some(list) {
    Console.print(list.trim_end())
    return io.report(1, "patchgrid: the list of changes couldn't be saved, so it's printed above")
  }

  match ending {
    :quit => 0
    :interrupted => 130
  }
}
