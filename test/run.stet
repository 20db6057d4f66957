// Types into the built program, PROGRAM, on a terminal of its own, and checks what it draws.
import exec
import io
import net
import settings
import tasks
import extra/tui

// Plays the program's output on `screen`, which is a terminal emulator, until that shows `text`.
fn wait_for(terminal: net.Conn, edit screen: tui.Pane, text: Str) {
  while not screen.frame(0).text().contains(text) {
    output = tasks.limit_waits(10s, () => terminal.next()) catch _ { none }
    _ = screen.push(output else panic("it didn't show {text}, but {screen.frame(0).text()}"))
  }
}

// Starts the program, has `play` type into it, and then quits.
fn run<E>(command: exec.Command, play: fn(net.Conn, edit tui.Pane) fails E) {
  options = exec.Start {
    input: :terminal,
    output: :terminal,
    rows: 24,
    columns: 80,
    input_permit: exec.any_input(),
  }

  :started(child) = exec.start(command, options) else panic("it didn't start")
  terminal = Exec.stream(child, :input) else panic("it has no terminal")
  var screen = tui.Pane.new(80, 24, 0)
  play(terminal, edit screen)
  terminal.add("q".bytes)

  // Read to the end, since it can't end while the terminal's buffer is full.
  while tasks.limit_waits(10s, () => terminal.next()) is not none {}
  if not exec.wait_for_end(child) is :exited(0) { panic("it didn't end cleanly") }
}

fn dance_by_hand(terminal: net.Conn, edit screen: tui.Pane) {
  wait_for(terminal, edit screen, "Press space to dance")
  terminal.add(" ".bytes)
  wait_for(terminal, edit screen, "Weaving · beat 2")
  terminal.add("r".bytes)
  wait_for(terminal, edit screen, "Press space to dance")

  // A crowd, at the fastest pace, through a change of figure and all the way back.
  terminal.add("+".repeat(500) + "\x1b[A".repeat(4) + " ")
  wait_for(terminal, edit screen, "Weaving")
  terminal.add("3".bytes)
  wait_for(terminal, edit screen, "· Roses stand still")
  terminal.add("r".bytes)
  wait_for(terminal, edit screen, "Press space to dance")
}

// Opens the largest card, squeezes its pole, and saves from it onto the real disk.
fn dance_the_largest_card(program: exec.Command) {
  header = "pairs 1000\nroses{" gold lime".repeat(500)}\nthorns{" sky".repeat(1000)}\n"
  two_beats = "figure 6 for 1\nfigure 3 for 1\n"
  io.save("largest.txt", header + two_beats.repeat(50_000))
  io.save("maypole-1.txt", "old")
  run("{program} largest.txt", (terminal, edit screen) => {
    for (keys, text) in [
      ("", "Press space to dance"),
      ("v", "stretch"),
      (".", "Paused · beat 1/100000 · Basket, in couples"),
      (".", "Paused · beat 2/100000 · Roses stand still"),
      ("s", "Saved as maypole-2.txt."),
      ("e ", "Finished · beat 2/2 · Roses stand still"),
      ("n+.", "Paused · beat 1/2 · Over two, under two"),
      ("s", "Not saved: a card holds 1,000 pairs at most."),
      ("n-1.", "Paused · beat 1 · Over one, under one"),
      ("t\x1b[A\x1b[A\x1b[A\x1b[A s", "Saved only "),
      ("", " out of sight"),
      ("v", "squeeze"),
    ] {
      terminal.add(keys.bytes)
      wait_for(terminal, edit screen, text)
    }
  })

  if io.read_text("maypole-1.txt") != "old" { panic("it changed an old file") }
  if io.read_text("maypole-2.txt") != header + two_beats { panic("it saved another dance") }
}

fn main() {
  program = settings.program("PROGRAM") else panic("PROGRAM isn't set")
  run(program, dance_by_hand)
  dance_the_largest_card(program)
}
