// maypole
//
// Dancers weave ribbons down a maypole until the user quits.
import cli
import io
import screen_io { ScreenIo }
import system
import terminal
import extra/term_ui as ui
import ./app { App }
import ./cards { BadCard, Card }
import ./layout { Texture }
import ./view

// **Saving harms nothing.** The only call that writes is one that refuses a name that's taken.
claim never uses files except [files.read, io.save_new]

// Weaves ribbons around a maypole. The keys are listed on the screen.
data Options {
  card: cli.File?,  // a dance card to follow
}

Options is cli.Cli { card as "CARD" }

// How long the program has to finish after a signal such as SIGTERM.
const time_to_stop = 5s

// Takes over the terminal, runs the view until it ends, and then puts the terminal back.
fn run_on_screen(card: Card?) -> ui.Ending {
  (ending, received) = terminal.full_screen(time_to_stop, screen => with ScreenIo = screen.io() {
    can_shade = ScreenIo.palette() is :ansi256 | :true_color
    texture: Texture = if can_shade { :satin } else { :threads }
    var app = if card is some(opened) { App.following(opened, texture) } else { App.new(texture) }

    // `ui.run` would copy the whole record of the dance for every frame.
    ui.run_without_undo(ui.Options { uses_mouse: false }, (edit provider) => {
      with ui.View = edit provider { view.show(edit app, can_shade) }
    })
  })

  // If a signal stopped the program, it exits by that signal once main has returned.
  if received is some(signal) { Signals.exit_with_signal(signal) }
  ending
}

fn main() -> u8 {
  options = cli.read<Options>("maypole") catch e { return cli.report(e) }
  var card: Card? = none
  if options.card is some(file) {
    card = cards.parse(io.read(file.path())) catch e {
      reason = match e {
        BadCard(bad) => "{file.text()}: {bad.describe()}"
        io.Error(error) => error.unquoted()
      }

      return io.report(1, "maypole: {system.unquoted_line(reason)}")
    }
  }

  ending = run_on_screen(card) catch e {
    return io.report(1, "maypole: can't use the terminal: {e}")
  }

  match ending {
    :quit => 0
    :interrupted => 130  // as a shell reports Ctrl-C
  }
}
