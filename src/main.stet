// exposure
//
// An observing form for the Kestrel imager. The finished request is printed when the form is left,
// so `exposure > request.txt` keeps it.
import cli
import io
import screen_io { ScreenIo }
import terminal
import extra/term_ui as ui
import ./app { App }
import ./keys
import ./report
import ./view

// Plans the exposures for a faint target beside a bright neighbor.
data Options is cli.Cli {}

// How long the program has to finish after a signal such as SIGTERM.
const time_to_stop = 5s

// Takes over the terminal, runs the view until it ends, and then puts the terminal back.
fn run_on_screen(edit state: App) -> ui.Ending {
  (ending, received) = terminal.full_screen(time_to_stop, screen => with ScreenIo = screen.io() {
    ui.run(
      edit state,
      ui.Options { uses_mouse: false, uses_alt: keys.uses_alt },
      (edit draft, edit provider) => with ui.View = edit provider { view.show(edit draft) },
    )
  })

  // If a signal stopped the program, it exits by that signal once main has returned.
  if received is some(signal) { Signals.exit_with_signal(signal) }
  ending
}

fn main() -> u8 {
  _ = cli.read<Options>("exposure") catch e { return cli.report(e) }
  var state = App.new()
  ending = terminal.take_over_output(() => run_on_screen(edit state)) catch e {
    return io.report(1, "exposure: can't use the terminal: {e}")
  }

  if ending is :interrupted { return 130 }  // as a shell reports Ctrl-C

  io.write_stdout(report.text(state.request)) catch e {
    return io.report(1, "exposure: can't print the request: {e}")
  }

  0
}
