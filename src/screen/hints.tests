// What the screen says when it can't show everything: requests for room, and the count of beats
// that are out of sight.
import system { FakeDisk }
import extra/tui { Run, Style }
import ../cards
import ../frames { cells, is_shade_of }
import ../places
import ../plans
import ./messages {
  as_usual, asks_to_stretch, asks_to_widen, basket_refused, basket_replaced, weave_hidden,
}
import ./player { Player, listed_keys, one_beat, over_a_beat, pole_left, ribbon_line_row }

with Fs, Disk, FileInfo, FileControl = FakeDisk.new()

test "until the dance begins, the status line asks for room to see the weave" {
  var player = Player.new()
  player.expect_after("+".repeat(10), ["16 pairs", "Press space to dance"])
  player.expect_after("+", ["17 pairs", weave_hidden])
  player.session.resize((100, 24))
  player.expect_after("", ["Press space to dance"])
  player.session.resize((80, 24))
  player.expect_after("", [weave_hidden])
  player.expect_after(".", ["Paused · beat 1 · Over one, under one"], frames: over_a_beat)
  player.expect_after(each("n", "r."), [weave_hidden], frames: over_a_beat)
}

test "with fewer than two columns for a pair, only the pole asks for room" {
  var player = Player.new()
  player.expect_after("+".repeat(18), ["24 pairs", weave_hidden])
  player.expect_after("+", ["25 pairs", "Press space to dance", "to see every ribbon."])
}

test "a notice comes before the request for room" {
  (keys, notice) = each(("r", "nothing to unwind"), ("+6", basket_refused), ("6+", basket_replaced))
  var player = Player.new()
  player.expect_after("+".repeat(12), [weave_hidden])
  player.expect_after(keys, [notice])
  expect not player.look().text().contains(weave_hidden)
  player.expect_after("1", [weave_hidden])
}

test "at any width, it asks for room just when two columns are painted for each pair" {
  pairs = each(6, 13, 17, 24, 31)
  var player = Player.new()
  _ = player.play("+".repeat(pairs - 6))
  for columns in 60..=160 {
    player.session.resize((columns, 12))
    screen = player.look()
    painted = screen.text().lines()[1].count("▀")
    expect screen.text().contains(weave_hidden) == (painted == 2 * pairs)
    expect screen.text().contains("Press space to dance") == (painted != 2 * pairs)
  }
}

test "a hint asks to widen while anything is woven in two columns for each pair" {
  var player = Player.open("pairs 17 / figure 7 for 14")
  expect player.line_after(each("", "v")) == as_usual and player.status() == weave_hidden
  expect player.line_after(" ", frames: 1) == asks_to_widen
  expect player.line_after("", frames: 14 * one_beat) == asks_to_widen
    and player.state.is_finished()
  player.session.resize((100, 24))
  player.expect_after("", [as_usual])
  player.session.resize((80, 24))
  expect player.line_after("") == asks_to_widen
  expect player.line_after("n") == as_usual
}

test "a hint asks to stretch while beats are half a row tall" {
  var player = Player.finished("roses scarlet / thorns white / figure 7 for 20")
  expect player.line_after("v") == asks_to_stretch
  expect player.line_after("t") == "● rose 1 is scarlet · 1 beat out of sight"
  expect player.line_after("r.", frames: over_a_beat) == as_usual
  expect player.line_after("t") == as_usual
}

test "the screen warns about the weave just when it has lost a ring's ribbons" {
  // The barber's pole only shows the thorns' ribbons between its crossings.
  card = "pairs {each(1..=24)} / roses scarlet / thorns white / figure 7 for {each(14, 19, 20, 38)}"
  var player = Player.finished(card)
  thorn = places.dancer_at(1)
  for keys in ["", "v", "t", "v"] {
    line = player.line_after(keys)
    if player.beats_said_lost() > 0 { continue }

    // These rows are woven in each view.
    shows_thorns = cells(player.look())[2..7].any(
      row => row[pole_left..].any(
        ((_, style)) => is_shade_of(style.color, thorn, player.state.wardrobe)
      )
    )
    expect if shows_thorns { line == as_usual } else { line.ends_with(" to see the weave") }
  }
}

test "the squeezed view counts the beats that it leaves out, and the usual one doesn't" {
  var player = Player.finished("figure 7 for 12 / figure 1 for 38")
  expect player.line_after("") == as_usual
  expect player.line_after("v") == "● rose 1 is scarlet · 12 beats out of sight"
  expect player.status() == "Finished · beat 50/50 · Over one, under one"
  alert = Style { color: :yellow, bold: true }
  expect player.look().runs()[ribbon_line_row].last()
    == Run { text: "12 beats out of sight", style: alert }
  expect player.line_after("t") == "● rose 1 is scarlet · 31 beats out of sight"
  _ = player.play("t")
  player.session.resize((80, 30))
  expect player.line_after("") == asks_to_stretch
  player.session.resize((80, 55))
  expect player.line_after("") == as_usual
}

test "a count of a thousand beats has a comma" {
  var player = Player.finished("figure 1 for 1019")
  expect player.line_after("tv") == "● rose 1 is scarlet · 1,000 beats out of sight"
  expect player.line_after("t") == "● rose 1 is scarlet · 981 beats out of sight"
}

test "a pole that's too narrow for its ribbons has its beats counted too" {
  var player = Player.finished("pairs 25 / figure 1 for 20")
  player.expect_after("v", ["Widen the window to see every ribbon.", as_usual])
  player.expect_after("t", ["Widen the window to see every ribbon.", " · 1 beat out of sight"])
}

type Beats = Size where 1 <= it <= 60
type ScreenRows = Size where 5 <= it <= 30

test "squeezed, the pole shows every beat but those that the hint counts" (
  figures: plans.Figures,
  beats: Beats,
  rows: ScreenRows,
  is_satin: Bool,
) {
  // With 12 pairs, a beat is usually a row tall.
  card = cards.Card { pairs: 12, figures: List.filled_by(beats, at => figures[at % figures.size]) }
  var player = Player.finished(card.file_text() else panic("it fits a file"))
  player.session.resize((80, rows))
  expect player.beats_said_lost() == 0

  _ = player.play(if is_satin { "v" } else { "vt" })
  (lost, pole_rows) = (player.beats_said_lost(), rows - 5)
  beat_height = if is_satin and beats > pole_rows { 1 } else { 2 }
  expect (beats - lost) * beat_height == min(beats * beat_height, 2 * pole_rows)
  expect player.checked_crossings(beat_height, first: lost) == (beats - lost) * 12
}

test "the count follows the window's size at once, down to a pole with no rows" {
  var player = Player.finished("figure 1 for 21")
  _ = player.play("v")

  // The key help takes more lines in a narrower window.
  for (columns, fewest_rows) in [(170, 3), (160, 4), (80, 4), (60, 5), (40, 7)] {
    for rows in fewest_rows..20 {
      player.session.resize((columns, rows))
      lost = player.beats_said_lost()
      expect lost == max(21 - 2 * player.look().text().lines().count(line => line.contains("▀")), 0)
    }
  }
}

test "the count of beats comes before the request to widen" {
  var player = Player.finished("pairs 17 / figure 1 for 40")
  expect player.line_after("v") == "● rose 1 is scarlet · 2 beats out of sight"
  expect player.line_after("r.", frames: over_a_beat) == "● rose 1 is scarlet · 1 beat out of sight"
  expect player.line_after(".", frames: over_a_beat) == asks_to_widen
}

test "a hint has the line to itself if that would be too long" {
  var player = Player.finished("figure 1 for 30")
  player.session.resize((60, 20))
  _ = player.play("v")

  // At these sizes the key help takes three rows, which puts the line in row 16.
  expect player.words(16, from: 24) == "2 beats out of sight"

  // The pole has 42 columns, which is just enough, and then 41.
  player.session.resize((70, 20))
  expect player.words(16, from: 28) == "● rose 1 is scarlet · 2 beats out of sight"
  player.session.resize((69, 20))
  expect player.words(16, from: 28) == "2 beats out of sight"
}

test "a hint that's too long even by itself is cut short" {
  var player = Player.finished("figure 1 for 20")
  _ = player.play("v")

  // At these sizes the key help takes five rows, which puts the line in row 18.
  player.session.resize((40, 24))
  expect player.words(18, from: 16) == "stretch to see the weave"
  player.session.resize((38, 24))
  expect player.words(18, from: 16) == "stretch to see the we…"
}

test "no key dismisses a hint that still applies" {
  (card, hint) = each(
    ("figure 1 for 40", "2 beats out of sight"),
    ("figure 1 for 20", "stretch to see the weave"),
    ("pairs 24 / figure 1 for 20", "widen to see the weave"),
  )
  var player = Player.finished(card)
  player.expect_after("vs", [hint])
  for (key, action) in listed_keys {
    if action is :new_dance | :encore | :switch_texture | :switch_scale { continue }
    player.expect_after(key, [hint])
  }
}
