import system { FakeDisk }
import ./cards
import ./dyes { Dye }
import ./places
import ./screen/messages { basket_refused, basket_replaced, card_ended }
import ./screen/player {
  Player, fastest_pace, help_row, left_arrow, listed_keys, one_beat, over_a_beat, picture,
  right_arrow, slowest_pace, up_arrow, whole_dance,
}

with Fs, Disk, FileInfo, FileControl = FakeDisk.new()

test "the first screen says how to begin, and lists the figures" {
  var player = Player.new()
  screen = player.look().text()
  expect screen.contains("Press space to dance") and screen.contains("quit")
  expect screen.contains("▸1 Over one, under one") and screen.contains(" 7 Barber's pole")
}

test "the status follows the dance forward and back through a change of figure" {
  var player = Player.new()
  expect player.play(" ", 2 * one_beat).text().contains("Weaving · beat 2 · Over one, under one")
  expect player.play("3", 2 * one_beat).text().contains("Weaving · beat 4 · Roses stand still")
  expect player.play("r", one_beat).text().contains("Unwinding · beat 3 · Roses stand still")
  expect player.play("", 2 * one_beat).text().contains("Unwinding · beat 1 · Over one, under one")
  expect player.play(" ", 2 * one_beat).text().contains("Reversed · beat 1")
  expect player.play(" ", 2 * one_beat).text().contains("Press space to dance")
}

test "a refusal is explained until the next action" {
  var player = Player.new()
  expect player.play("r").text().contains("nothing to unwind")
  _ = player.play(" ", 1)
  expect player.play("+").text().contains("Pairs change before a dance")
  expect not player.play("2").text().contains("Pairs change")
}

test "a refusal goes once the dance has been unwound" {
  var player = Player.new()
  _ = player.play(" ", 8)
  expect player.play("r+", 1).text().contains("Pairs change before a dance")
  expect player.play("", 8).text().contains("Press space to dance")
}

test "a refusal goes once the dance has begun" {
  var player = Player.new()
  expect player.play(" r").text().contains("nothing to unwind")
  expect player.play("", 2 * one_beat).text().contains("Weaving · beat 2")
}

test "with odd pairs, calling the basket doesn't spoil anyone's overs and unders" {
  var player = Player.new()
  _ = player.play(each("2---6 ", "2+6 ", "6--- ", "6 +"), 8 * one_beat)
  dance = player.state.dance
  for dancer in places.dancers(dance) {
    expect places.watched_passes(dance, dancer) == places.expected_passes(:over_two, dancer.ring)
  }
}

test "the basket is refused with odd pairs, and the figure before it stays called" {
  var player = Player.new()
  player.expect_after("+56", ["7 pairs", basket_refused, "▸5"])
  player.expect_after(".", ["Paused · beat 1 · Over three, under one"], frames: over_a_beat)
}

test "the basket is refused with one pair, and can be called with two" {
  var player = Player.new()
  player.expect_after("-----6", ["1 pair ", basket_refused, "▸1"])
  player.expect_after("+6", ["2 pairs", "▸6", "Press space to dance"])
}

test "the basket gives way to over two when the pairs become odd, and doesn't come back" {
  var player = Player.new()
  player.expect_after("6-", ["5 pairs", "▸2", basket_replaced])
  player.expect_after("", [basket_replaced], frames: over_a_beat)
  player.expect_after("-", ["4 pairs", "▸2", "Press space to dance"])
}

test "a basket that's refused during a dance leaves the weaving as it would have been" {
  var player = Player.new(), undisturbed = Player.new()
  _ = player.play("+2")
  _ = undisturbed.play("+2")
  for beat in 0..8 {
    if beat == 3 { player.expect_after("6", [basket_refused, "▸2"]) }
    expect picture(player.play(".", over_a_beat)) == picture(undisturbed.play(".", over_a_beat))
  }

  expect player.state == undisturbed.state and player.state.dance.beats.size == 8
}

test "the dancers carry on past a refused basket, and its message goes at the bare pole" {
  var player = Player.new()
  _ = player.play("+ ", 8)
  player.expect_after("6", [basket_refused], frames: one_beat)
  expect player.state.dance.now == 72

  player.expect_after("r6", [basket_refused], frames: 23)
  player.expect_after("", ["Press space to dance", "▸1"], frames: 1)
}

test "a pair that's refused leaves the basket called, until the dance is unwound" {
  var player = Player.new()
  _ = player.play("6.", over_a_beat)
  player.expect_after(each("+", "-"), ["Pairs change before a dance", "6 pairs", "▸6"])
  player.expect_after("r ", ["Press space to dance", "▸6"], frames: over_a_beat)
  player.expect_after("+", ["7 pairs", "▸2", basket_replaced])
}

test "a pair that joins just before the first step turns the basket into over two" {
  var player = Player.new()
  player.expect_after("6 +", ["7 pairs", basket_replaced])
  player.expect_after("", ["7 pairs", "Weaving · beat 1 · Over two, under two"], frames: 1)
}

test "each key does what it's listed for, before a dance and during one" {
  (key, action) = each(listed_keys)
  var player = Player.new()
  _ = player.play(each("", "2 "), 3)
  var expected = copy player.state
  expected.act(action)
  _ = player.play(key)
  expect player.state == expected
}

test "a digit with no figure does nothing" {
  var player = Player.new()
  _ = player.play(each("0", "8", "9"))
  expect player.state.plan == :called(:over_one)
}

test "dancing backward shows each earlier picture again, through changes of figure" {
  var player = Player.new(), earlier = List<List<List<Run>>>()
  _ = player.play(" ")
  for key in "1234567".chars {
    for _ in 0..5 {
      earlier.push(picture(player.look()))
      _ = player.play("{key}", 5)
    }
  }

  _ = player.play("r")
  for expected in reverse earlier { expect picture(player.play("", 5)) == expected }
}

// Counts the dancers in the view from above, whose marks are the colored ones left of the pole.
fn dancers_in_sight(screen: Frame) -> Int {
  var count = 0
  for runs in screen.runs() {
    var column = 0
    for run in runs {
      if column < screen.columns * side_percent / 100 and run.style.color is :rgb(_, _, _) {
        count += run.text.count("●") + run.text.count("◆")
      }

      column += run.text.char_count()
    }
  }

  count
}

test "no dancer drops out of sight as they pass" {
  (size, pairs, figure_key) = each(
    ((80, 24), 4, "3"),
    ((80, 24), 8, "3"),
    ((80, 24), 12, "1"),
    ((80, 24), 24, "6"),
    ((60, 20), 16, "4"),
  )
  var player = Player.new(size)
  _ = player.play("-----" + "+".repeat(pairs - 1) + slowest_pace + "{figure_key} ")
  for _ in 0..96 { expect dancers_in_sight(player.play("", 1)) == 2 * pairs }
  expect player.state.dance.now == 96
}

test "it draws at any size, with few dancers or many" {
  var player = Player.new((each(0, 1, 7, 40, 131), each(0, 1, 4, 41)))
  _ = player.play(each("-----", "+".repeat(60)))
  _ = player.play(each("", "v"))
  _ = player.play(" ", 3)
  expect player.state.dance.now == 9
}

test "on a very short screen, the status line keeps its row" {
  var player = Player.new(each((80, 2), (60, 3), (40, 5)))
  player.expect_after("", ["Press space to dance"])
}

test "the screen shows the pairs and the pace as they change" {
  var player = Player.new()
  expect player.look().text().contains("6 pairs") and player.look().text().contains("walking")
  screen = player.play("++-{up_arrow}").text()
  expect screen.contains("7 pairs") and screen.contains("lively")
}

test "t switches between satin and threads" {
  var player = Player.new()
  expect player.look().text().contains("▀")
  expect not player.play("t").text().contains("▀")
  expect player.play("t").text().contains("▀")
}

test "the arrows pick a ribbon, and c and C recolor it" {
  var player = Player.new()
  expect player.look().text().contains("rose 1 is scarlet · Festival palette")
  expect player.play("c").text().contains("rose 1 is coral")
  expect player.play("{right_arrow}C").text().contains("thorn 1 is sky")
  expect player.play("{left_arrow}{left_arrow}").text().contains("thorn 6 is sky")
  expect player.play("-p").text().contains("thorn 5 is white · Candy cane palette")
}

test "recoloring changes the woven part of a ribbon too, and can be taken back" {
  var player = Player.new()
  _ = player.play(" ", 4 * one_beat)
  before = picture(player.play(" "))
  expect picture(player.play("c"))[2] != before[2]
  expect picture(player.play("C")) == before
}

test "a card is danced to its end, and no further" {
  var player = Player.open(cards.may)
  player.expect_after("", ["4 pairs", "Press space to dance", "▸1"])
  player.expect_marks([:scarlet, :white, :gold, :white, :scarlet, :white, :gold, :white])
  player.expect_after(
    fastest_pace + " ",
    ["Finished · beat 12/12 · Basket, in couples", "▸6"],
    frames: 60,
  )
  finished = copy player.state.dance
  expect places.watched_passes(finished, places.dancer_at(0)) == "OuOuOOuuOOuu"

  player.expect_after(each(" ", "."), [card_ended], frames: 5)
  expect player.state.dance == finished
}

test "after unwinding or starting anew, a card weaves the same pole again" {
  var player = Player.open(cards.may)
  finished = picture(player.play(" ", whole_dance))
  player.expect_after("r", ["Reversed · beat 12/12 · Basket, in couples"])
  player.single_beats(9)
  player.expect_after("r.", ["Paused · beat 4/12 · Over one, under one", "▸6"], frames: over_a_beat)
  expect picture(player.play(each(" ", "n "), whole_dance)) == finished
}

test "dancers who set off backward from a card's end and turn at once are finished" {
  var player = Player.open(cards.may)
  _ = player.play(" ", whole_dance)
  player.expect_after(each("r r", "r.r"), ["Finished · beat 12/12"], frames: each(0, 5))
}

test "a call sets the card aside for good, and the dance goes on as if it had been called" {
  var player = Player.open("figure 3 for 2"), by_hand = Player.new()
  _ = player.play(" ", 40)
  player.expect_after("5", ["Paused · beat 2 · Roses stand still", "▸5"])
  _ = by_hand.play("3 ", 2 * one_beat)
  _ = by_hand.play(" 5")
  expect player.state == by_hand.state
  player.expect_after("n ", ["Weaving · beat 3 · Over three, under one"], frames: 40)
}

test "a card's baskets are over two while the pairs are odd, and its colors dress new pairs" {
  var player = Player.open(cards.may)
  player.expect_after("+", ["5 pairs", basket_replaced])
  player.expect_after("6", [basket_refused, "▸1"])
  player.expect_after(
    " ",
    ["Finished · beat 12/12 · Over two, under two", "▸2"],
    frames: whole_dance,
  )
  player.expect_after("n+", ["6 pairs", "Press space to dance"])
  player.expect_marks([Dye.scarlet, :white, :gold, :white].repeat(3))
  player.expect_after(" ", ["Finished · beat 12/12 · Basket, in couples"], frames: whole_dance)
}

test "odd pairs bring no message if the card has no basket" {
  var player = Player.open("figure 2 for 1")
  player.expect_after(each("+", "-"), ["Press space to dance"])
}

test "an encore dances what was woven, with its last beat finished" {
  var player = Player.new()
  player.expect_after("e", ["Nothing is woven yet."])
  player.single_beats(2)
  _ = player.play("3 ", 5)
  player.expect_after(" 5e", ["Press space to dance", "▸1"], frames: 5)
  expect player.state.dance.now == 0

  player.expect_after(" ", ["Finished · beat 3/3 · Roses stand still"], frames: whole_dance)
  player.expect_after("5.", ["Paused · beat 4 · Over three, under one"], frames: over_a_beat)
}

test "an encore forgets a basket that was called but not danced" {
  var player = Player.new()
  _ = player.play(".", over_a_beat)
  player.expect_after("6e+", ["7 pairs", "Press space to dance", "▸1"])
}

test "the key help takes two lines at 80 columns" {
  (keys, word) = each(("", "squeeze"), ("v", "stretch"), ("vv", "squeeze"))
  var player = Player.new()
  screen = player.play(keys).text().replace("\u{a0}", " ")
  expect screen.lines()[help_row..].map(line => line.trim_end()) == [
    "space dance/pause  r reverse  . beat  ↑↓ pace  +- pairs  n new  e encore  q quit",
    "1-7 figure  ←→ pick  c/C color  a ring  p palette  t texture  v {word}  s save",
  ]
}
