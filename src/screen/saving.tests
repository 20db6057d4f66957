// Saving a dance with `s`, and what the status line says about it.
import file_details
import io
import system { FakeDisk }
import ../app { Action }
import ../cards
import ./messages { too_many_pairs }
import ./player { Player, fastest_pace, over_a_beat, picture, whole_dance }

with Fs, Disk, FileInfo, FileControl = FakeDisk.new()

test "a saved card has a line for each run of a figure, and gives the same pole" {
  var player = Player.open(cards.may)
  player.single_beats(5)
  _ = player.play("7")
  player.single_beats(2)
  player.expect_after("", ["Paused · beat 7 · Barber's pole"])
  player.expect_after("s", ["Saved as maypole-1.txt."])
  expect io.read_text("maypole-1.txt") == """
    pairs 4
    roses scarlet gold scarlet gold
    thorns white white white white
    figure 1 for 4
    figure 6 for 1
    figure 7 for 2

    """

  var again = Player.open(io.read_text("maypole-1.txt"))
  again.expect_after(" ", ["Finished · beat 7/7 · Barber's pole"], frames: whole_dance)
  expect picture(again.look()) == picture(player.look())
}

test "pairs who rejoin are saved in the colors that they left in, and new ones in the card's" {
  var player = Player.open("pairs 2 / roses lime teal violet / thorns white / figure 1 for 1")
  player.expect_after("a-++ ", ["Finished · beat 1/1"], frames: over_a_beat)
  _ = player.play("s")
  expect io.read_text("maypole-1.txt") == """
    pairs 3
    roses lime lime violet
    thorns white white white
    figure 1 for 1

    """
}

test "saving takes the lowest free numbers, and leaves out what was unwound" {
  for name in ["maypole-1.txt", "maypole-3.txt"] { Fs.write_file(name, "old") }
  var player = Player.new()
  player.expect_after(each("s", "e"), ["Nothing is woven yet."])
  _ = player.play("2")
  player.single_beats(3)
  _ = player.play("r")
  player.single_beats(1)
  player.expect_after("s", ["Saved as maypole-2.txt."])
  player.expect_after("s", ["Saved as maypole-4.txt."])

  saved = """
    pairs 6
    roses scarlet gold pink scarlet gold pink
    thorns blue green sky blue green sky
    figure 2 for 2

    """
  expect io.list_names(".").map(name => io.read_text("./{name}")) == ["old", saved, "old", saved]
}

test "keys that are typed together are saved in their order" {
  var player = Player.open("pairs 1 / figure 1 for 1")
  _ = player.play(".", over_a_beat)
  player.expect_after("scsns", ["Nothing is woven yet."])
  roses = io.list_names(".").map(name => copy io.read_text("./{name}").lines()[1])
  expect roses == ["roses scarlet", "roses coral"]
}

test "the dancers carry on past a save, whose message lasts as a refusal does" {
  var player = Player.new()
  _ = player.play(" ", 1)
  player.expect_after("s", ["Saved only 1 of 2 beats as maypole-1.txt."], frames: over_a_beat)
  expect player.state.dance.now == 3 * (1 + over_a_beat)
    and io.read_text("maypole-1.txt").ends_with("figure 1 for 1\n")

  player.expect_after("r", ["Unwinding · beat 2"])
  player.expect_after("s", ["Saved as maypole-2.txt."], frames: over_a_beat)
  player.expect_after("", ["Press space to dance"], frames: 1)
}

test "a save's message counts the beats that the file lacks, and unwinding loses none" {
  var player = Player.open("pairs 4 / figure 1 for 4 / figure 6 for 8")
  _ = player.play(" ", 40)
  player.expect_after("s", ["Saved as maypole-1.txt."], frames: 8)
  _ = player.play("", 1)
  expect player.status() == "Saved only 3 of 4 beats as maypole-1.txt."
  player.expect_after("", ["Saved only 3 of 12 beats as maypole-1.txt."], frames: whole_dance)
  player.expect_after("s", ["Saved as maypole-2.txt."])
  expect cards.parse(io.read("maypole-2.txt")).figures.size == 12

  _ = player.play("r ", over_a_beat)
  _ = player.play("s")
  while player.state.dance.has_begun() {
    expect player.status() == "Saved as maypole-3.txt."
    _ = player.play("", 1)
  }

  expect player.status() == "Press space to dance"
}

test "whatever was done, the status line says how much of the pole the saved file has" (
  steps: List<(Action, u8)>,
) {
  var player = each(Player.new(), Player.open(cards.may))
  player.session.resize((80, 6))
  _ = player.play(fastest_pace + " ", 13)
  for (action, frames) in steps {
    player.state.act(action)
    if not player.state.dance.has_begun() { continue }
    _ = player.play("s")
    in_file = cards.parse(io.read("maypole-1.txt")).figures
    for _ in 0..=frames % 12 {
      on_pole = player.state.dance.figures()
      if on_pole.is_empty() {
        expect not player.status().contains("Saved")
      } else if in_file.first_items(on_pole.size) == on_pole {
        expect player.status() == "Saved as maypole-1.txt."
      } else {
        expect on_pole.first_items(in_file.size) == in_file
        expect player.status()
          == "Saved only {in_file.size} of {on_pole.size} beats as maypole-1.txt."
      }

      player.state.advance()
    }

    io.remove("maypole-1.txt")
  }
}

const largest_card = "pairs 1000 / figure 7 for 100000"

// Tries to save between the largest card's first two beats.
fn expect_to_go_on_unsaved(edit player: Player, message: Str) {
  player.expect_after(".", ["Paused · beat 1/100000 · Barber's pole"], frames: over_a_beat)
  player.expect_after("s", [message])
  player.expect_after(".", ["Paused · beat 2/100000 · Barber's pole"], frames: over_a_beat)
  expect io.list_names(".").is_empty()
}

test "a dance goes on after a save in a folder that can't be written" {
  var player = Player.open(largest_card)
  file_details.chmod(".", 0o555)
  expect_to_go_on_unsaved(edit player, "Couldn't save the dance.")
}

test "a dance goes on after a save with too many pairs" {
  var player = Player.open(largest_card)
  _ = player.play("+")
  expect_to_go_on_unsaved(edit player, too_many_pairs)
}

test "a dance with too many pairs to save says so, and saves with one fewer" {
  var player = Player.open("pairs 1000 / figure 1 for 2")
  player.expect_after("+" + fastest_pace + " ", ["Finished · beat 2/2"], frames: 8)
  _ = player.play("s")
  expect player.status() == too_many_pairs and io.list_names(".").is_empty()
  player.expect_after("n- ", ["Finished · beat 2/2"], frames: 8)
  player.expect_after("s", ["Saved as maypole-1.txt."])
}

test "on each side of a card's limits, and with any disk, a save gives its true reason" {
  (pairs, beats, can_write) = (each(1000, 1001), each(100_000, 100_001), each(true, false))
  var player = Player.open(largest_card)
  _ = player.play("+".repeat(pairs - 1000) + fastest_pace + "7 ")
  while player.state.dance.beats.size < beats { player.state.advance() }
  if not can_write { file_details.chmod(".", 0o555) }
  _ = player.play("s")
  expect player.status() == match (pairs, beats, can_write) {
    (1001, _, _) => too_many_pairs
    (_, 100_001, _) => "Not saved: a card holds 100,000 beats at most."
    (_, _, false) => "Couldn't save the dance."
    else => "Saved as maypole-1.txt."
  }

  expect io.list_names(".").size == if player.status().starts_with("Saved") { 1 } else { 0 }
}
