// These tests run the real main on a fake terminal. Time is simulated, so waiting takes no time.
import sockets { FakeSignals }
import system { FakeDisk, FakeEnv, FakeLog, FakeStdin, FakeStdout }
import unix { FakeTerminal }
import extra/tui { Frame, Pane, Style }
import ./dyes { Dye }
import ./frames
import ./screen/player { marks_row, pole_left, right_arrow }

with Env = FakeEnv.new(),
  Fs, Disk, FileInfo, FileControl = FakeDisk.new(),
  Log = FakeLog.new(),
  Signals = FakeSignals.new(),
  Stdin = FakeStdin { input: [], stays_open: true },
  Stdout, Console = FakeStdout.new(),
  Terminal = FakeTerminal.new()

test "q quits, and the terminal is put back" {
  // If the q were lost, the program would rightly keep running.
  run_as_written()
  Stdin.after(1s, " ")
  Stdin.after(2s, "q")
  expect main() == 0 and Terminal.mode is :normal
  expect Stdout.out.contains("Weaving")
}

test "Ctrl-C isn't a success" {
  run_as_written()
  Stdin.after(1s, "\x03")
  expect main() == 130
}

test "the terminal is put back after SIGTERM" {
  run_as_written()  // If the signal were lost, the program would rightly keep running.
  Signals.after(1s, :term)
  _ = main()
  expect Terminal.mode is :normal and Signals.exit_signal == :term
}

test "it says so if there's no terminal" {
  Terminal.attached = false
  expect main() == 1 and Log.lines.any(line => line.contains("can't use the terminal"))
}

test "it starts in satin only if the terminal has the colors for it" {
  run_as_written()
  (name, value, is_satin) = each(
    ("COLORTERM", "truecolor", true),
    ("TERM", "xterm-256color", true),
    ("TERM", "xterm", false),
    ("NO_COLOR", "1", false),
  )
  Env.vars["TERM"] = "xterm-256color"
  Env.vars[name] = value
  Stdin.after(1s, "q")
  expect main() == 0 and Stdout.out.contains("▀") == is_satin
}

// Runs the program on this kind of terminal, types the keys, and returns the cells of the pole as
// the terminal shows them. With the six pairs that it starts with, the pole fills its room.
fn pole_on(term: Str, keys: Str) -> List<(Char, Style)> {
  Env.vars["TERM"] = term
  Stdout.out = []
  Stdin.after(1s, keys)
  Stdin.after(3s, "q")
  expect main() == 0
  frames.cells(last_screen())[1..marks_row].flat_map(line => copy line[pole_left..])
}

// Returns what the terminal showed just before the program left it.
fn last_screen() -> Frame {
  (before_leaving, _) = Stdout.out.cut_bytes("\x1b[?1049l")
  var terminal = Pane.new(80, 24, 0)
  _ = terminal.push(before_leaving)
  terminal.frame(0)
}

test "with 16 colors, no thread is the color of what's behind it" {
  run_as_written()
  threads = pole_on("xterm", ".").filter(((char, _)) => char != ' ')
  expect threads.size > 0 and threads.all(((_, style)) => style.color != style.background)
}

// Returns whether a ribbon can be made out in the upper and the lower half of each cell.
fn ribbons_in_sight(cells: [(Char, Style)]) -> List<(Bool, Bool)> {
  // Between beats, the pole is bare at its bottom right.
  (_, corner) = cells[cells.size - 1]
  cells.map(((char, style)) => {
    if char == '▀' {
      return (style.color != corner.background, style.background != corner.background)
    }

    is_visible = char != ' ' and style.color != style.background
    (is_visible, is_visible)
  })
}

test "fewer colors hide no part of any ribbon, in any dye and either texture" {
  run_as_written()
  (term, is_satin) = each(("xterm", false), ("xterm-256color", true))
  (switch, steps) = (each(false, true), each(0..Dye.all.size))

  // This gives each ring one dye, and dances a beat.
  dye_ring = "c".repeat(steps) + "a"
  keys = "{dye_ring}{right_arrow}{dye_ring}."
  seen = ribbons_in_sight(pole_on(term, if switch { keys + "t" } else { keys }))

  Env.vars["COLORTERM"] = "truecolor"
  expected = ribbons_in_sight(pole_on(term, if switch == is_satin { keys + "t" } else { keys }))
  expect expected.has((true, true)) and expected.has((false, false))
  expect seen == expected
}

test "it follows the card that it's given" {
  run_as_written()
  Fs.write_file("may.txt", cards.may)
  Env.arguments = ["may.txt"]
  Stdin.after(1s, " ")
  Stdin.after(10s, "q")
  expect main() == 0 and last_screen().text().contains("Finished · beat 12/12 · Basket, in couples")
}

const refused_cards: List<(Text, Text)> = [
  ("pairs 3\n# a note\nfigure 6 for 2", "line 3: the basket needs an even number of pairs"),
  ("roses scarlet mauve\nfigure 1 for 1", "line 1: there's no such color"),
  ("figure 1 for 2\npairs 4", "line 2: pairs, roses and thorns come before the figures"),
  ("figure 8 for 1", "line 1: a figure's key is from 1 to 7"),
  ("figure 1 for 0", "line 1: a figure needs at least one beat"),
  ("pairs 1001\nfigure 1 for 1", "line 1: expected a number of pairs from 1 to 1,000"),
  ("figure 1 for 100000\nfigure 2 for 1", "line 2: a card has at most 100,000 beats in all"),
  ("", "a card needs at least one figure"),
]

test "a bad card is refused in one line, before the screen changes" {
  (text, reason) = each(refused_cards)
  Fs.write_file("my card.txt", text)
  Env.arguments = ["my card.txt"]
  expect main() == 1 and Stdout.out.is_empty()
  expect Log.lines == ["maypole: my card.txt: {reason}"]
}

test "so is a card that can't be read" {
  (name, line) = each(
    ("missing.txt", "maypole: missing.txt: no such file or folder"),
    ("cards", "maypole: cards: it's a folder"),
    ("two\nlines", `maypole: two\u{a}lines: no such file or folder`),
  )
  Fs.write_file("cards/may.txt", cards.may)
  Env.arguments = [name]
  expect main() == 1 and Stdout.out.is_empty() and Log.lines == [line]
}
