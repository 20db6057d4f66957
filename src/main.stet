// maypole
//
// Dancers weave ribbons down a maypole until the user quits.
import cli
import io
import screen_io { ScreenIo }
import terminal
import extra/term_ui as ui
import ./app { App }
import ./view

// Weaves ribbons around a maypole. The keys are listed on the screen.
data Options is cli.Cli {}

// How long the program has to finish after a signal such as SIGTERM.
const time_to_stop = 5s

// Takes over the terminal, runs the view until it ends, and then puts the terminal back.
fn run_on_screen() -> ui.Ending {
  (ending, received) = terminal.full_screen(time_to_stop, screen => with ScreenIo = screen.io() {
    can_shade = ScreenIo.palette() is :ansi256 | :true_color
    var app = App.new(if can_shade { :satin } else { :threads })

    // `ui.run` would copy the whole record of the dance for every frame.
    ui.run_without_undo(ui.Options { uses_mouse: false }, (edit provider) => {
      with ui.View = edit provider { view.show(edit app, can_shade) }
    })
  })

  // If a signal stopped the program, it exits by that signal once main has returned.
  if received is some(signal) { Signals.exit_with_signal(signal) }
  ending
}

fn main() -> u8 {
  _ = cli.read<Options>("maypole") catch e { return cli.report(e) }
  ending = run_on_screen() catch e { return io.report(1, "maypole: can't use the terminal: {e}") }

  match ending {
    :quit => 0
    :interrupted => 130  // as a shell reports Ctrl-C
  }
}
