// A Player types keys into the view and reads its screen back, as a user would.
import extra/term_ui as ui
import extra/tui { Frame, Run }
import ../app { Action, App, frame_time }
import ../cards
import ../dance { ticks_per_beat }
import ../dyes { Dye }
import ../frames { cells, is_shade_of }
import ../ink
import ../places
import ../view

pub const up_arrow = "\x1b[A"
pub const down_arrow = "\x1b[B"
pub const right_arrow = "\x1b[C"
pub const left_arrow = "\x1b[D"

// The keys that go from the starting pace to each end. A beat takes 4 frames at the fastest, and at
// the slowest a frame is one tick.
pub const fastest_pace: Text = up_arrow.repeat(4)
pub const slowest_pace: Text = down_arrow.repeat(2)

// The keys as README.md lists them. What each action does is claimed in app.stet.
pub const listed_keys: List<(Text, Action)> = [
  (" ", :start_or_pause),
  ("r", :turn_around),
  (".", :one_beat),
  (up_arrow, :faster),
  (down_arrow, :slower),
  ("+", :add_pair),
  ("-", :remove_pair),
  ("n", :new_dance),
  ("e", :encore),
  ("1", :call(:over_one)),
  ("2", :call(:over_two)),
  ("3", :call(:roses_stand)),
  ("4", :call(:thorns_stand)),
  ("5", :call(:over_three)),
  ("6", :call(:basket)),
  ("7", :call(:barbers_pole)),
  (left_arrow, :pick(:previous)),
  (right_arrow, :pick(:next)),
  ("c", :recolor(:next)),
  ("C", :recolor(:previous)),
  ("a", :recolor_ring),
  ("p", :next_palette),
  ("t", :switch_texture),
  ("v", :switch_scale),
]

// The frames that a beat takes at the starting pace, where a frame is 3 ticks.
pub const one_beat = 16

// A beat with frames to spare, so that dancers who should stop at its end are seen if they go on.
pub const over_a_beat = one_beat + 4

// Enough frames for a dozen beats, at the starting pace.
pub const whole_dance = 13 * one_beat

// Where things are at 80 by 24, counting from 0. The status line is row 0, and the pole is below
// it.
pub const pole_left = 32
pub const pole_columns = 48
pub const marks_row = 20
pub const ribbon_line_row = 21
pub const help_row = 22

// A Session runs the view with no terminal.
pub data Player { state: App, session: ui.Session }

pub fn Player.new(size: (Int, Int) = (80, 24)) -> Player {
  Player { state: App.new(), session: ui.Session.new(size) }
}

// Opens a card whose lines are parted by slashes.
pub fn Player.open(card: Str) -> Player {
  Player { ..Player.new(), state: App.following(cards.card_of(card)) }
}

// Opens a card, and dances it to its end.
pub fn Player.finished(card: Str) -> Player {
  var player = Player.open(card)
  _ = player.play(" ")
  while not player.state.is_finished() { player.state.advance() }
  player
}

pub fn Player.look(edit self) -> Frame {
  @session.render((edit provider) => with ui.View = edit provider {
    view.show(edit @state, can_shade: true)
  })
}

// Types the keys, lets some frames go by, and returns the screen.
pub fn Player.play(edit self, keys: Str, frames: Size = 0) -> Frame {
  @session.send_keys(keys)
  for _ in 0..frames {
    _ = @look()
    @session.advance(frame_time)
  }

  @look()
}

pub fn Player.single_beats(edit self, count: Size) {
  for _ in 0..count { _ = @play(".", over_a_beat) }
}

// Types the keys, lets some frames go by, and checks that the screen has each of these texts.
pub fn Player.expect_after(edit self, keys: Str, texts: [Str], frames: Size = 0) {
  screen = @play(keys, frames).text()
  for text in texts { expect screen.contains(text) }
}

// Returns what a row of the screen says from the pole's first column on.
pub fn Player.words(edit self, row: Size, from: Size = pole_left) -> Text {
  var words = ""
  for char in @look().text().lines()[row].char_list()[from..] { words.push_char(char) }
  words.trim()
}

pub fn Player.status(edit self) -> Text { @words(0) }

// Types the keys, lets some frames go by, and returns the line below the marks, at 80 columns.
pub fn Player.line_after(edit self, keys: Str, frames: Size = 0) -> Text {
  screen = @play(keys, frames)
  @words(screen.rows - 3)
}

// Returns how many beats the screen says are out of sight, which is 0 if it doesn't say.
pub fn Player.beats_said_lost(edit self) -> Int {
  screen = @look().text()
  (before, some(_)) = screen.cut_text(" out of sight") else return 0
  words = before.words().list()
  words[words.size - 2].to_int() else panic("it has no number")
}

// Checks the colors of the marks below the pole, from left to right.
pub fn Player.expect_marks(edit self, dyes: [Dye]) {
  marks = cells(@look())[marks_row][pole_left..].filter(((char, _)) => char is '●' | '◆')
  expect marks.map(((_, style)) => style.color) == dyes.map(dye => ink.lit(dye.rgb(), 100))
}

// Checks that the pole, which has to fill its columns, shows the beats from `first` on at this
// many half-rows each. Returns how many crossings that is.
pub fn Player.checked_crossings(edit self, beat_height: Size, first: Size = 0) -> Int {
  screen = @look()
  rows = cells(screen)[1..screen.rows - 4]
  dance = @state.dance
  var crossings = 0
  for beat in first..dance.beats.size {
    tick = beat * ticks_per_beat + places.half_beat
    half_row = (beat - first) * beat_height + beat_height / 2
    for (outer, _) in places.passes_at(dance, tick) {
      at = places.bearing(dance, outer, tick)
      column = pole_left + at * pole_columns / places.circumference(dance)
      (char, style) = rows[half_row / 2][column]
      color = if char == '▀' and half_row % 2 == 1 { style.background } else { style.color }
      expect is_shade_of(color, outer, @state.wardrobe)
      crossings += 1
    }
  }

  crossings
}

// Returns how many of the pole's rows have only loose ribbons, which threads draw straight down.
pub fn Player.loose_rows(edit self) -> Int {
  rows = @play("t").text().lines().map(line => copy line.char_list())
  _ = @play("t")
  on_pole = rows.filter(row => row.size > pole_left).map(row => copy row[pole_left..])
  on_pole.count(row => row.has('│') and row.all(char => char is '│' | ' '))
}

// Returns the colors and characters of both pictures, leaving out the words around them.
pub fn picture(screen: Frame) -> List<List<Run>> {
  screen.runs().map(runs => runs.filter(run => run.style.color is :rgb(_, _, _)))
}
