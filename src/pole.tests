import ./dance as history
import ./figures { Figure }

fn drawn(dance: Dance, size: (Int, Int)) -> Frame {
  var frame = Frame.new(size)
  draw(edit frame, dance, Wardrobe.new())
  frame
}

// Returns the picture, with R for the grain of a rose's ribbon and t for a thorn's.
fn sketch(dance: Dance, size: (Int, Int)) -> Text {
  drawn(dance, size).text().replace(down_right, "R").replace(down_left, "t")
}

test "before a dance, the ribbons hang straight down to their dancers, in the middle of the room" {
  lines = sketch(Dance.new(3), (26, 8)).lines().map(line => "{line.trim_end()}")
  expect lines[6] == " │││ │││ │││ │││ │││ │││"
  expect lines[7] == "   ●   ◆   ●   ◆   ●   ◆"
}

test "over one, under one makes bands of each ring, which run on across the edges" {
  picture = sketch(history.danced(2, List.filled(4, Figure.over_one)), (16, 15))
  expect picture.lines()[4..8].join("\n") == """
    tRRRRRtttRRRRRtt
    tRRRRRRRtRRRRRRR
    tttRRRtttttRRRtt
    tttRtttttttRtttt
    """
}

test "the ribbons of a ring that stands run straight down" {
  picture = sketch(history.danced(2, List.filled(4, Figure.roses_stand)), (16, 15))
  woven = picture.lines()[..8].join("")
  expect woven.contains("│") and woven.contains("t") and not woven.contains("R")
}

test "a long dance scrolls, and keeps the weaving and the loose ends in sight" {
  picture = sketch(history.danced(6, List.filled(101, Figure.over_two)), (48, 21))
  for row, line in picture.lines()[..20] { expect line.contains("│") == (row >= 15) }
}
