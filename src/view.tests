// A Session runs the view with no terminal.

type Player { state: App, session: ui.Session }

fn Player.new(size: (Int, Int) = (80, 24)) -> Player {
  Player { state: App.new(), session: ui.Session.new(size) }
}

fn Player.look(edit self) -> Frame {
  @session.render((edit provider) => with ui.View = edit provider {
    show(edit @state, can_shade: true)
  })
}

// Types the keys, lets some frames go by, and returns the screen. A beat is 16 frames at first.
fn Player.play(edit self, keys: Str, frames: Size = 0) -> Frame {
  @session.send_keys(keys)
  for _ in 0..frames {
    _ = @look()
    @session.advance(frame_time)
  }

  @look()
}

test "the first screen says how to begin, and lists the figures" {
  var player = Player.new()
  screen = player.look().text()
  expect screen.contains("Press space to dance") and screen.contains("quit")
  expect screen.contains("▸1 Over one, under one") and screen.contains(" 7 Barber's pole")
}

test "the status follows the dance forward and back through a change of figure" {
  var player = Player.new()
  expect player.play(" ", 32).text().contains("Weaving · beat 2 · Over one, under one")
  expect player.play("3", 32).text().contains("Weaving · beat 4 · Roses stand still")
  expect player.play("r", 16).text().contains("Unwinding · beat 3 · Roses stand still")
  expect player.play("", 32).text().contains("Unwinding · beat 1 · Over one, under one")
  expect player.play(" ", 32).text().contains("Paused, reversed · beat 1")
  expect player.play(" ", 32).text().contains("Press space to dance")
}

test "a refusal is explained until the next action" {
  var player = Player.new()
  expect player.play("r").text().contains("nothing to unwind")
  _ = player.play(" ", 1)
  expect player.play("+").text().contains("Pairs change before a dance")
  expect not player.play("2").text().contains("Pairs change")
}

test "a refusal goes once the dance has been unwound" {
  var player = Player.new()
  _ = player.play(" ", 8)
  expect player.play("r+", 1).text().contains("Pairs change before a dance")
  expect player.play("", 8).text().contains("Press space to dance")
}

test "a refusal goes once the dance has begun" {
  var player = Player.new()
  expect player.play(" r").text().contains("nothing to unwind")
  expect player.play("", 32).text().contains("Weaving · beat 2")
}

// The keys as README.md lists them. What each action does is claimed in app.stet.
const listed_keys: List<(Text, Action)> = [
  (" ", :start_or_pause),
  ("r", :turn_around),
  (".", :one_beat),
  ("\x1b[A", :faster),
  ("\x1b[B", :slower),
  ("+", :add_pair),
  ("-", :remove_pair),
  ("n", :new_dance),
  ("1", :call(:over_one)),
  ("2", :call(:over_two)),
  ("3", :call(:roses_stand)),
  ("4", :call(:thorns_stand)),
  ("5", :call(:over_three)),
  ("6", :call(:basket)),
  ("7", :call(:barbers_pole)),
  ("\x1b[D", :pick(:previous)),
  ("\x1b[C", :pick(:next)),
  ("c", :recolor(:next)),
  ("C", :recolor(:previous)),
  ("a", :recolor_ring),
  ("p", :next_palette),
  ("t", :switch_texture),
]

test "each key does what it's listed for, before a dance and during one" {
  (key, action) = each(listed_keys)
  var player = Player.new()
  _ = player.play(each("", "2 "), 3)
  var expected = copy player.state
  expected.act(action)
  _ = player.play(key)
  expect player.state == expected
}

test "a digit with no figure does nothing" {
  var player = Player.new()
  _ = player.play(each("0", "8", "9"))
  expect player.state.called == :over_one
}

test "dancing backward shows each earlier picture again, through changes of figure" {
  var player = Player.new(), earlier = List<List<List<Run>>>()
  _ = player.play(" ")
  for key in "1234567".chars {
    for _ in 0..5 {
      earlier.push(picture(player.look()))
      _ = player.play("{key}", 5)
    }
  }

  _ = player.play("r")
  for expected in reverse earlier { expect picture(player.play("", 5)) == expected }
}

// Returns the colors and characters of both pictures, leaving out the words around them.
fn picture(screen: Frame) -> List<List<Run>> {
  screen.runs().map(runs => runs.filter(run => run.style.color is :rgb(_, _, _)))
}

// Counts the dancers in the view from above, whose marks are the colored ones left of the pole.
fn dancers_in_sight(screen: Frame) -> Int {
  var count = 0
  for runs in screen.runs() {
    var column = 0
    for run in runs {
      if column < screen.columns * side_percent / 100 and run.style.color is :rgb(_, _, _) {
        count += run.text.count("●") + run.text.count("◆")
      }

      column += run.text.char_count()
    }
  }

  count
}

test "no dancer drops out of sight as they pass" {
  (size, pairs, figure_key) = each(
    ((80, 24), 4, "3"),
    ((80, 24), 8, "3"),
    ((80, 24), 12, "1"),
    ((80, 24), 24, "6"),
    ((60, 20), 16, "4"),
  )
  var player = Player.new(size)
  _ = player.play("-----" + "+".repeat(pairs - 1) + "\x1b[B\x1b[B{figure_key} ")
  for _ in 0..96 { expect dancers_in_sight(player.play("", 1)) == 2 * pairs }
  expect player.state.dance.now == 96
}

test "it draws at any size, with few dancers or many" {
  var player = Player.new((each(0, 1, 7, 40, 131), each(0, 1, 4, 41)))
  _ = player.play(each("-----", "+".repeat(60)))
  _ = player.play(" ", 3)
  expect player.state.dance.now == 9
}

test "the screen shows the pairs and the pace as they change" {
  var player = Player.new()
  expect player.look().text().contains("6 pairs") and player.look().text().contains("walking")
  screen = player.play("++-\x1b[A").text()
  expect screen.contains("7 pairs") and screen.contains("lively")
}

test "t switches between satin and threads" {
  var player = Player.new()
  expect player.look().text().contains("▀")
  expect not player.play("t").text().contains("▀")
  expect player.play("t").text().contains("▀")
}

test "the arrows pick a ribbon, and c and C recolor it" {
  var player = Player.new()
  expect player.look().text().contains("rose 1 is scarlet · Festival palette")
  expect player.play("c").text().contains("rose 1 is coral")
  expect player.play("\x1b[CC").text().contains("thorn 1 is sky")
  expect player.play("\x1b[D\x1b[D").text().contains("thorn 6 is sky")
  expect player.play("-p").text().contains("thorn 5 is white · Candy cane palette")
}

test "recoloring changes the woven part of a ribbon too, and can be taken back" {
  var player = Player.new()
  _ = player.play(" ", 64)
  before = picture(player.play(" "))
  expect picture(player.play("c"))[2] != before[2]
  expect picture(player.play("C")) == before
}
