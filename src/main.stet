// outlook
//
// Runs the training display on the terminal until the manager quits.
import cli
import io
import screen_io { ScreenIo }
import terminal
import extra/term_ui as ui
import ./airways { Exercise }
import ./app { App }
import ./running_clock { RunningClock }
import ./schedule { Staff }
import ./view
import ./watch { Watch }

type Pace = Duration where it > 0s, "has to be longer than 0s"

// Shows the coming hour of made-up air traffic, and when to split or combine sectors.
data Options {
  exercise: Exercise = 1,  // which traffic to make up
  staff: Staff = 4,        // how many controllers are available
  pace: Pace = 5s,         // how long a minute of the exercise lasts
}

Options is cli.Cli

// How long the program has to finish after a signal such as SIGTERM.
const time_to_stop = 5s

// All that the view keeps from one event to the next.
data State { app: App, clock: RunningClock }

// Takes over the terminal, runs the view until it ends, and then puts the terminal back.
fn run_on_screen(edit state: State) -> ui.Ending {
  (ending, received) = terminal.full_screen(time_to_stop, screen => with ScreenIo = screen.io() {
    options = ui.Options { uses_mouse: false, uses_alt: false }
    ui.run(edit state, options, (edit draft, edit provider) => with ui.View = edit provider {
      view.show(edit draft.app, edit draft.clock)
    })
  })

  // If a signal stopped the program, it exits by that signal once main has returned.
  if received is some(signal) { Signals.exit_with_signal(signal) }
  ending
}

fn main() -> u8 {
  options = cli.read<Options>("outlook") catch e { return cli.report(e) }
  app = App.new(Watch.new(options.exercise, options.staff))
  var state = State { app, clock: RunningClock.new(options.pace) }
  ending = run_on_screen(edit state) catch e {
    return io.report(1, "outlook: can't use the terminal: {e}")
  }

  match ending {
    :quit => 0
    :interrupted => 130  // as a shell reports Ctrl-C
  }
}
