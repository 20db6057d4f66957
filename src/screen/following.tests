// Following a card, whether it was opened or comes from an encore.
import ../cards
import ../dyes { Dye }
import ../places
import ./messages { basket_refused, basket_replaced, card_ended }
import ./player { Player, fastest_pace, one_beat, over_a_beat, picture, whole_dance }

test "a card is danced to its end, and no further" {
  var player = Player.open(cards.may)
  player.expect_after("", ["4 pairs", "Press space to dance", "▸1"])
  player.expect_marks([:scarlet, :white, :gold, :white, :scarlet, :white, :gold, :white])
  player.expect_after(
    fastest_pace + " ",
    ["Finished · beat 12/12 · Basket, in couples", "▸6"],
    frames: 60,
  )
  finished = copy player.state.dance
  expect places.watched_passes(finished, places.dancer_at(0)) == "OuOuOOuuOOuu"

  player.expect_after(each(" ", "."), [card_ended], frames: 5)
  expect player.state.dance == finished
}

test "after unwinding or starting anew, a card weaves the same pole again" {
  var player = Player.open(cards.may)
  finished = picture(player.play(" ", whole_dance))
  player.expect_after("r", ["Reversed · beat 12/12 · Basket, in couples"])
  player.single_beats(9)
  player.expect_after("r.", ["Paused · beat 4/12 · Over one, under one", "▸6"], frames: over_a_beat)
  expect picture(player.play(each(" ", "n "), whole_dance)) == finished
}

test "dancers who set off backward from a card's end and turn at once are finished" {
  var player = Player.open(cards.may)
  _ = player.play(" ", whole_dance)
  player.expect_after(each("r r", "r.r"), ["Finished · beat 12/12"], frames: each(0, 5))
}

test "a call sets the card aside for good, and the dance goes on as if it had been called" {
  var player = Player.open("figure 3 for 2"), by_hand = Player.new()
  _ = player.play(" ", 40)
  player.expect_after("5", ["Paused · beat 2 · Roses stand still", "▸5"])
  _ = by_hand.play("3 ", 2 * one_beat)
  _ = by_hand.play(" 5")
  expect player.state == by_hand.state
  player.expect_after("n ", ["Weaving · beat 3 · Over three, under one"], frames: 40)
}

test "a card's baskets are over two while the pairs are odd, and its colors dress new pairs" {
  var player = Player.open(cards.may)
  player.expect_after("+", ["5 pairs", basket_replaced])
  player.expect_after("6", [basket_refused, "▸1"])
  player.expect_after(
    " ",
    ["Finished · beat 12/12 · Over two, under two", "▸2"],
    frames: whole_dance,
  )
  player.expect_after("n+", ["6 pairs", "Press space to dance"])
  player.expect_marks([Dye.scarlet, :white, :gold, :white].repeat(3))
  player.expect_after(" ", ["Finished · beat 12/12 · Basket, in couples"], frames: whole_dance)
}

test "odd pairs bring no message if the card has no basket" {
  var player = Player.open("figure 2 for 1")
  player.expect_after(each("+", "-"), ["Press space to dance"])
}

test "an encore dances what was woven, with its last beat finished" {
  var player = Player.new()
  player.expect_after("e", ["Nothing is woven yet."])
  player.single_beats(2)
  _ = player.play("3 ", 5)
  player.expect_after(" 5e", ["Press space to dance", "▸1"], frames: 5)
  expect player.state.dance.now == 0

  player.expect_after(" ", ["Finished · beat 3/3 · Roses stand still"], frames: whole_dance)
  player.expect_after("5.", ["Paused · beat 4 · Over three, under one"], frames: over_a_beat)
}

test "an encore partway through a card drops the rest of the card for good" {
  var player = Player.open("figure 1 for 4 / figure 3 for 4")
  player.single_beats(2)
  for keys in ["e ", "n "] {
    player.expect_after(keys, ["Finished · beat 2/2 · Over one, under one"], frames: whole_dance)
  }
}

test "an encore forgets a basket that was called but not danced" {
  var player = Player.new()
  _ = player.play(".", over_a_beat)
  player.expect_after("6e+", ["7 pairs", "Press space to dance", "▸1"])
}
