// Squeezing the pole with `v`. What the screen then says is missing is in hints.tests.
import io
import system { FakeDisk }
import extra/tui { Run }
import ../cards
import ./messages { may_finished }
import ./player { Player, fastest_pace, help_row, over_a_beat, picture, whole_dance }

with Fs, Disk, FileInfo, FileControl = FakeDisk.new()

test "v changes nothing but the key help while the weave is short" {
  var player = Player.new(), usual = Player.new()
  player.expect_after("v", ["Press space to dance"])
  for _ in 0..5 {
    expect player.look().runs()[..help_row] == usual.look().runs()[..help_row]
    player.single_beats(1)
    usual.single_beats(1)
  }

  expect player.look().runs()[..help_row] == usual.look().runs()[..help_row]
}

test "v brings a whole card into sight, and v again gives back the screen" {
  var player = Player.finished(cards.may)
  before = player.look().runs()
  player.expect_after("v", [may_finished])
  expect player.checked_crossings(beat_height: 3) == 48 and player.loose_rows() == 1
  expect player.play("v").runs() == before
}

test "beats that fit keep their usual height, and the loose ribbons get the rest" {
  var player = Player.finished("figure 2 for 9")
  expect player.checked_crossings(beat_height: 4, first: 2) == 7 * 6
  _ = player.play("v")
  expect player.checked_crossings(beat_height: 4) == 9 * 6 and player.loose_rows() == 1
}

test "the fit follows the dancing, and unwinding shows each earlier picture again" {
  var player = Player.new(), earlier = List<List<List<Run>>>()
  _ = player.play("v")
  for index, beat_height in [4, 4, 4, 4, 4, 4, 4, 4, 4, 3, 3, 3, 2, 2, 2, 2] {
    earlier.push(picture(player.look()))
    if index == 8 { _ = player.play("3") }
    player.single_beats(1)
    expect player.checked_crossings(beat_height) == (index + 1) * 6
  }

  _ = player.play("r")
  for expected in reverse earlier { expect picture(player.play(".", over_a_beat)) == expected }
}

test "the fit follows the window's size" {
  var player = Player.finished(cards.may)
  squeezed = player.play("v").runs()
  player.session.resize((80, 50))
  expect player.checked_crossings(beat_height: 6) == 48
  player.session.resize((80, 24))
  expect player.look().runs() == squeezed
}

test "a dance that's too long to fit shows its latest beats, with every crossing right" {
  var player = Player.open("figure 1 for 20 / figure 3 for 10 / figure 6 for 11")
  player.expect_after("v" + fastest_pace + " ", ["Finished · beat 41/41"], frames: 41 * 4)
  expect player.checked_crossings(beat_height: 1, first: 41 - 38) == 38 * 6
  _ = player.play("t")
  expect player.checked_crossings(beat_height: 2, first: 41 - 19) == 19 * 6
}

test "the squeezed view works in threads, isn't saved, and lasts through e and n" {
  var player = Player.finished(cards.may)
  _ = player.play("s")
  squeezed = player.play("vt")
  expect not squeezed.text().contains("▀") and player.checked_crossings(beat_height: 3) == 48
  player.expect_after("s", ["Saved as maypole-2.txt."])
  expect io.read_text("maypole-2.txt") == io.read_text("maypole-1.txt")
  expect player.play(each("e ", "n "), whole_dance).runs() == squeezed.runs()
}

test "the dancers carry on past v" {
  var player = Player.open(cards.may), afterward = Player.finished(cards.may)
  player.expect_after(" ", ["Weaving · beat 3/12"], frames: 40)
  player.expect_after("v", [may_finished], frames: whole_dance)
  expect player.look().runs() == afterward.play("v").runs()
}
