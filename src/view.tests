// The layout, the keys, the status line and the two pictures. Each larger feature of the screen has
// its tests in screen/.
import ./screen/player {
  Player, down_arrow, help_row, left_arrow, listed_keys, one_beat, picture, right_arrow,
  slowest_pace, up_arrow,
}

test "the first screen says how to begin, and lists the figures" {
  var player = Player.new()
  screen = player.look().text()
  expect screen.contains("Press space to dance") and screen.contains("quit")
  expect screen.contains("▸1 Over one, under one") and screen.contains(" 7 Barber's pole")
}

test "the key help takes two lines at 80 columns" {
  (keys, word) = each(("", "squeeze"), ("v", "stretch"), ("vv", "squeeze"))
  var player = Player.new()
  screen = player.play(keys).text().replace("\u{a0}", " ")
  expect screen.lines()[help_row..].map(line => line.trim_end()) == [
    "space dance/pause  r reverse  . beat  ↑↓ pace  +- pairs  n new  e encore  q quit",
    "1-7 figure  ←→ pick  c/C color  a ring  p palette  t texture  v {word}  s save",
  ]
}

test "it draws at any size, with few dancers or many" {
  var player = Player.new((each(0, 1, 7, 40, 131), each(0, 1, 4, 41)))
  _ = player.play(each("-----", "+".repeat(60)))
  _ = player.play(each("", "v"))
  _ = player.play(" ", 3)
  expect player.state.dance.now == 9
}

test "on a very short screen, the status line keeps its row" {
  var player = Player.new(each((80, 2), (60, 3), (40, 5)))
  player.expect_after("", ["Press space to dance"])
}

test "a short screen hides the list of figures, which can still be called" {
  var player = Player.new((80, 18))
  titles = Figure.all.map(figure => figure.title)
  player.expect_after("", titles)
  player.session.resize((80, 17))
  short = player.look().text()
  expect not titles.any(title => short.contains(title))

  _ = player.play("3")
  player.session.resize((80, 18))
  player.expect_after("", ["▸3 Roses stand still"])
}

test "each key does what it's listed for, before a dance and during one" {
  (key, action) = each(listed_keys)
  var player = Player.new()
  _ = player.play(each("", "2 "), 3)
  var expected = copy player.state
  expected.act(action)
  _ = player.play(key)
  expect player.state == expected
}

test "a digit with no figure does nothing" {
  var player = Player.new()
  _ = player.play(each("0", "8", "9", "²", "２"))
  expect player.state.plan == :called(:over_one)
}

test "the screen shows the pairs and the pace as they change" {
  var player = Player.new()
  expect player.look().text().contains("6 pairs") and player.look().text().contains("walking")
  screen = player.play("++-{up_arrow}").text()
  expect screen.contains("7 pairs") and screen.contains("lively")
}

test "= adds a pair as + does, and the last pair can't leave" {
  var player = Player.new()
  player.expect_after("=", ["7 pairs"])
  player.expect_after("-".repeat(6), ["1 pair ", "Press space to dance"])
  player.expect_after("-", ["1 pair ", "It takes two to dance."])
}

test "the arrows go through every pace, and stop at each end" {
  var player = Player.new()
  player.expect_after(down_arrow.repeat(3), ["stately"])
  for pace in ["gentle", "walking", "lively", "skipping", "romping", "whirling", "whirling"] {
    player.expect_after(up_arrow, [pace])
  }
}

test "t switches between satin and threads" {
  var player = Player.new()
  expect player.look().text().contains("▀")
  expect not player.play("t").text().contains("▀")
  expect player.play("t").text().contains("▀")
}

test "the arrows pick a ribbon, and c and C recolor it" {
  var player = Player.new()
  expect player.look().text().contains("rose 1 is scarlet · Festival palette")
  expect player.play("c").text().contains("rose 1 is coral")
  expect player.play("{right_arrow}C").text().contains("thorn 1 is sky")
  expect player.play("{left_arrow}{left_arrow}").text().contains("thorn 6 is sky")
  expect player.play("-p").text().contains("thorn 5 is white · Candy cane palette")
}

test "p goes through every palette, and back to the first" {
  var player = Player.new()
  for ending in [
    "scarlet · Candy cane palette",
    "primrose · Meadow palette",
    "scarlet · Rainbow palette",
    "gold · Sunset palette",
    "blue · Gingham palette",
    "scarlet · Festival palette",
  ] {
    expect player.line_after("p") == "● rose 1 is {ending}"
  }
}

test "the status follows the dance forward and back through a change of figure" {
  var player = Player.new()
  expect player.play(" ", 2 * one_beat).text().contains("Weaving · beat 2 · Over one, under one")
  expect player.play("3", 2 * one_beat).text().contains("Weaving · beat 4 · Roses stand still")
  expect player.play("r", one_beat).text().contains("Unwinding · beat 3 · Roses stand still")
  expect player.play("", 2 * one_beat).text().contains("Unwinding · beat 1 · Over one, under one")
  expect player.play(" ", 2 * one_beat).text().contains("Reversed · beat 1")
  expect player.play(" ", 2 * one_beat).text().contains("Press space to dance")
}

test "a refusal is explained until the next action" {
  var player = Player.new()
  expect player.play("r").text().contains("nothing to unwind")
  _ = player.play(" ", 1)
  expect player.play("+").text().contains("Pairs change before a dance")
  expect not player.play("2").text().contains("Pairs change")
}

test "a refusal goes once the dance has been unwound" {
  var player = Player.new()
  _ = player.play(" ", 8)
  expect player.play("r+", 1).text().contains("Pairs change before a dance")
  expect player.play("", 8).text().contains("Press space to dance")
}

test "a refusal goes once the dance has begun" {
  var player = Player.new()
  expect player.play(" r").text().contains("nothing to unwind")
  expect player.play("", 2 * one_beat).text().contains("Weaving · beat 2")
}

test "recoloring changes the woven part of a ribbon too, and can be taken back" {
  var player = Player.new()
  _ = player.play(" ", 4 * one_beat)
  before = picture(player.play(" "))
  expect picture(player.play("c"))[2] != before[2]
  expect picture(player.play("C")) == before
}

test "dancing backward shows each earlier picture again, through changes of figure" {
  var player = Player.new(), earlier = List<List<List<Run>>>()
  _ = player.play(" ")
  for key in "1234567".chars {
    for _ in 0..5 {
      earlier.push(picture(player.look()))
      _ = player.play("{key}", 5)
    }
  }

  _ = player.play("r")
  for expected in reverse earlier { expect picture(player.play("", 5)) == expected }
}

// Counts the dancers in the view from above, whose marks are the colored ones left of the pole.
fn dancers_in_sight(screen: Frame) -> Int {
  var count = 0
  for runs in screen.runs() {
    var column = 0
    for run in runs {
      if column < screen.columns * side_percent / 100 and run.style.color is :rgb(_, _, _) {
        count += run.text.count("●") + run.text.count("◆")
      }

      column += run.text.char_count()
    }
  }

  count
}

test "no dancer drops out of sight as they pass" {
  (size, pairs, figure_key) = each(
    ((80, 24), 4, "3"),
    ((80, 24), 8, "3"),
    ((80, 24), 12, "1"),
    ((80, 24), 24, "6"),
    ((60, 20), 16, "4"),
  )
  var player = Player.new(size)
  _ = player.play("-----" + "+".repeat(pairs - 1) + slowest_pace + "{figure_key} ")
  for _ in 0..96 { expect dancers_in_sight(player.play("", 1)) == 2 * pairs }
  expect player.state.dance.now == 96
}
