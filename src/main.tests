// These tests run the real main on a fake terminal. Time is simulated, so waiting takes no time.
import sockets { FakeSignals }
import system { FakeEnv, FakeLog, FakeStdin, FakeStdout }
import unix { FakeTerminal }
import extra/tui { Pane, Style }
import ./dyes { Dye }
import ./pole

with Env = FakeEnv.new(),
  Log = FakeLog.new(),
  Signals = FakeSignals.new(),
  Stdin = FakeStdin { input: [], stays_open: true },
  Stdout, Console = FakeStdout.new(),
  Terminal = FakeTerminal.new()

test "q quits, and the terminal is put back" {
  // If the q were lost, the program would rightly keep running.
  run_as_written()
  Stdin.after(1s, " ")
  Stdin.after(2s, "q")
  expect main() == 0 and Terminal.mode is :normal
  expect Stdout.out.contains("Weaving")
}

test "Ctrl-C isn't a success" {
  run_as_written()
  Stdin.after(1s, "\x03")
  expect main() == 130
}

test "the terminal is put back after SIGTERM" {
  run_as_written()  // If the signal were lost, the program would rightly keep running.
  Signals.after(1s, :term)
  _ = main()
  expect Terminal.mode is :normal and Signals.exit_signal == :term
}

test "it says so if there's no terminal" {
  Terminal.attached = false
  expect main() == 1 and Log.lines.any(line => line.contains("can't use the terminal"))
}

test "it starts in satin only if the terminal has the colors for it" {
  run_as_written()
  (name, value, is_satin) = each(
    ("COLORTERM", "truecolor", true),
    ("TERM", "xterm-256color", true),
    ("TERM", "xterm", false),
    ("NO_COLOR", "1", false),
  )
  Env.vars["TERM"] = "xterm-256color"
  Env.vars[name] = value
  Stdin.after(1s, "q")
  expect main() == 0 and Stdout.out.contains("▀") == is_satin
}

// Runs the program on this kind of terminal, types the keys, and returns the cells of the pole as
// the terminal shows them. With the six pairs that it starts with, the pole fills its room.
fn pole_on(term: Str, keys: Str) -> List<(Char, Style)> {
  Env.vars["TERM"] = term
  Stdout.out = []
  Stdin.after(1s, keys)
  Stdin.after(3s, "q")
  expect main() == 0

  (before_leaving, _) = Stdout.out.cut_bytes("\x1b[?1049l")
  var terminal = Pane.new(80, 24, 0)
  _ = terminal.push(before_leaving)
  pole.cells(terminal.frame(0))[1..20].flat_map(line => copy line[32..])
}

test "with 16 colors, no thread is the color of what's behind it" {
  run_as_written()
  threads = pole_on("xterm", ".").filter(((char, _)) => char != ' ')
  expect threads.size > 0 and threads.all(((_, style)) => style.color != style.background)
}

// Returns whether a ribbon can be made out in the upper and the lower half of each cell.
fn ribbons_in_sight(cells: [(Char, Style)]) -> List<(Bool, Bool)> {
  // Between beats, the pole is bare at its bottom right.
  (_, corner) = cells[cells.size - 1]
  cells.map(((char, style)) => {
    if char == '▀' {
      return (style.color != corner.background, style.background != corner.background)
    }

    is_visible = char != ' ' and style.color != style.background
    (is_visible, is_visible)
  })
}

test "fewer colors hide no part of any ribbon, in any dye and either texture" {
  run_as_written()
  (term, is_satin) = each(("xterm", false), ("xterm-256color", true))
  (switch, steps) = (each(false, true), each(0..Dye.all.size))

  // This gives each ring one dye, and dances a beat.
  dye_ring = "c".repeat(steps) + "a"
  keys = "{dye_ring}\x1b[C{dye_ring}."
  seen = ribbons_in_sight(pole_on(term, if switch { keys + "t" } else { keys }))

  Env.vars["COLORTERM"] = "truecolor"
  expected = ribbons_in_sight(pole_on(term, if switch == is_satin { keys + "t" } else { keys }))
  expect expected.has((true, true)) and expected.has((false, false))
  expect seen == expected
}
