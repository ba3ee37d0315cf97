// patchgrid FILE
//
// A hex editor that lays a description of the file's records over its bytes.
import cli
import io
import screen_io { ScreenIo }
import terminal
import extra/term_ui as ui
import ./app { App }
import ./view { Screen }

// Edits FILE as hex or as text.
data Options { file: cli.File }

Options is cli.Cli { file as "FILE" }

// How long the program has to finish after a signal such as SIGTERM.
const time_to_stop = 5s

// Takes over the terminal, runs the view until it ends, and then puts the terminal back.
fn run_on_terminal(edit screen: Screen) -> ui.Ending {
  // Without the mouse, the terminal can still select and copy the hex.
  options = ui.Options { uses_mouse: false }
  (ending, received) = terminal.full_screen(time_to_stop, device => with ScreenIo = device.io() {
    ui.run(edit screen, options, (edit draft, edit provider) => with ui.View = edit provider {
      view.show(edit draft)
    })
  })

  // If a signal stopped the program, it exits by that signal once main has returned.
  if received is some(signal) { Signals.exit_with_signal(signal) }
  ending
}

fn main() -> u8 {
  options = cli.read<Options>("patchgrid") catch e { return cli.report(e) }
  bytes = io.read(options.file.path()) catch e { return io.report(1, "patchgrid: {e}") }
  var screen = Screen { app: App.new(options.file.text(), bytes) }
  ending = run_on_terminal(edit screen) catch e {
    return io.report(1, "patchgrid: can't use the terminal: {e}")
  }

  match ending {
    :quit => 0
    :interrupted => 130  // as a shell reports Ctrl-C
  }
}
