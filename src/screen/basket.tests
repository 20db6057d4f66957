// Calling the basket, which needs an even number of pairs. A card's baskets are in following.tests.
import ../places
import ./messages { basket_refused, basket_replaced }
import ./player { Player, one_beat, over_a_beat, picture }

test "with odd pairs, calling the basket doesn't spoil anyone's overs and unders" {
  var player = Player.new()
  _ = player.play(each("2---6 ", "2+6 ", "6--- ", "6 +"), 8 * one_beat)
  dance = player.state.dance
  for dancer in places.dancers(dance) {
    expect places.watched_passes(dance, dancer) == places.expected_passes(:over_two, dancer.ring)
  }
}

test "the basket is refused with odd pairs, and the figure before it stays called" {
  var player = Player.new()
  player.expect_after("+56", ["7 pairs", basket_refused, "▸5"])
  player.expect_after(".", ["Paused · beat 1 · Over three, under one"], frames: over_a_beat)
}

test "the basket is refused with one pair, and can be called with two" {
  var player = Player.new()
  player.expect_after("-----6", ["1 pair ", basket_refused, "▸1"])
  player.expect_after("+6", ["2 pairs", "▸6", "Press space to dance"])
}

test "a basket that's refused during a dance leaves the weaving as it would have been" {
  var player = Player.new(), undisturbed = Player.new()
  _ = player.play("+2")
  _ = undisturbed.play("+2")
  for beat in 0..8 {
    if beat == 3 { player.expect_after("6", [basket_refused, "▸2"]) }
    expect picture(player.play(".", over_a_beat)) == picture(undisturbed.play(".", over_a_beat))
  }

  expect player.state == undisturbed.state and player.state.dance.beats.size == 8
}

test "the dancers carry on past a refused basket, and its message goes at the bare pole" {
  var player = Player.new()
  _ = player.play("+ ", 8)
  player.expect_after("6", [basket_refused], frames: one_beat)
  expect player.state.dance.now == 72

  player.expect_after("r6", [basket_refused], frames: 23)
  player.expect_after("", ["Press space to dance", "▸1"], frames: 1)
}

test "the basket gives way to over two when the pairs become odd, and doesn't come back" {
  var player = Player.new()
  player.expect_after("6-", ["5 pairs", "▸2", basket_replaced])
  player.expect_after("", [basket_replaced], frames: over_a_beat)
  player.expect_after("-", ["4 pairs", "▸2", "Press space to dance"])
}

test "a pair that's refused leaves the basket called, until the dance is unwound" {
  var player = Player.new()
  _ = player.play("6.", over_a_beat)
  player.expect_after(each("+", "-"), ["Pairs change before a dance", "6 pairs", "▸6"])
  player.expect_after("r ", ["Press space to dance", "▸6"], frames: over_a_beat)
  player.expect_after("+", ["7 pairs", "▸2", basket_replaced])
}

test "a pair that joins just before the first step turns the basket into over two" {
  var player = Player.new()
  player.expect_after("6 +", ["7 pairs", basket_replaced])
  player.expect_after("", ["7 pairs", "Weaving · beat 1 · Over two, under two"], frames: 1)
}
