// saddle
//
// Shows the cutting curve for a branch pipe on the terminal, until the user quits.
import cli
import io
import screen_io { ScreenIo }
import terminal
import extra/term_ui as ui
import ./saving
import ./state { State }
import ./view

// Shows where to cut a branch pipe so that it sits on a main pipe. The keys are on the screen.
data Options is cli.Cli {}

// No file is ever replaced or removed.
claim never uses files except [files.read, io.save_new]

// A file is only written through the function that checks the joint and reports the outcome.
claim never uses io.save_new except [saving.save]
claim never uses saving.save except [State.save]

// How long the program has to finish after a signal such as SIGTERM.
const time_to_stop = 5s

// Takes over the terminal, runs the view until it ends, and then puts the terminal back.
fn run_on_screen(edit state: State) -> ui.Ending {
  // With the mouse off, the numbers on the screen can be selected and copied.
  options = ui.Options { uses_mouse: false }
  (ending, received) = terminal.full_screen(time_to_stop, screen => with ScreenIo = screen.io() {
    ui.run(edit state, options, (edit draft, edit provider) => with ui.View = edit provider {
      view.show(edit draft)
    })
  })

  // If a signal stopped the program, it exits by that signal once main has returned.
  if received is some(signal) { Signals.exit_with_signal(signal) }
  ending
}

fn main() -> u8 {
  _ = cli.read<Options>("saddle") catch e { return cli.report(e) }
  var state = State {}
  ending = run_on_screen(edit state) catch e {
    return io.report(1, "saddle: can't use the terminal: {e}")
  }

  match ending {
    :quit => 0
    :interrupted => 130  // as a shell reports Ctrl-C
  }
}
