import ./dance as history
import ./figures { Figure }

fn drawn(dance: Dance, size: (Int, Int), texture: Texture) -> Frame {
  var frame = Frame.new(size)
  draw(edit frame, dance, Wardrobe.new(), places.dancer_at(0), texture)
  frame
}

// Returns the picture, with R for the grain of a rose's ribbon and t for a thorn's.
fn sketch(dance: Dance, size: (Int, Int)) -> Text {
  drawn(dance, size, :threads).text().replace(down_right, "R").replace(down_left, "t")
}

test "before a dance, the ribbons hang straight down to their dancers, in the middle of the room" {
  lines = sketch(Dance.new(3), (26, 8)).lines().map(line => "{line.trim_end()}")
  expect lines[6] == " │││ │││ │││ │││ │││ │││"
  expect lines[7] == "   ●   ◆   ●   ◆   ●   ◆"
}

test "over one, under one makes bands of each ring, which run on across the edges" {
  picture = sketch(history.danced(2, List.filled(4, Figure.over_one)), (16, 15))
  expect picture.lines()[4..8].join("\n") == """
    tRRRRRtttRRRRRtt
    tRRRRRRRtRRRRRRR
    tttRRRtttttRRRtt
    tttRtttttttRtttt
    """
}

test "the ribbons of a ring that stands run straight down" {
  picture = sketch(history.danced(2, List.filled(4, Figure.roses_stand)), (16, 15))
  woven = picture.lines()[..8].join("")
  expect woven.contains("│") and woven.contains("t") and not woven.contains("R")
}

test "a long dance scrolls, and keeps the weaving and the loose ends in sight" {
  picture = sketch(history.danced(6, List.filled(101, Figure.over_two)), (48, 21))
  for row, line in picture.lines()[..20] { expect line.contains("│") == (row >= 15) }
}

// Returns the color of each half-row of each column.
fn pixels(frame: Frame) -> Map<(Int, Int), Color> {
  var colors = Map<(Int, Int), Color>()
  for row, runs in frame.runs() {
    for column, style in runs.flat_map(run => List.filled(run.text.char_count(), run.style)) {
      colors[(column, 2 * row)] = style.color
      colors[(column, 2 * row + 1)] = style.background
    }
  }

  colors
}

test "on the screen, each crossing has the color of the dancer who was outside" {
  // At this size a place is 4 columns wide, and a beat is 4 half-rows tall.
  dance = history.danced(3, [each(Figure.all), each(Figure.all), :over_one, :roses_stand])
  colors = pixels(drawn(dance, (24, 20), :satin))
  dancers = places.dancers(dance)
  var crossings = 0
  for tick in 0..dance.now {
    for outer in dancers {
      at = places.bearing(dance, outer, tick)
      is_passing_outside = dancers.any(
        inner => places.bearing(dance, inner, tick) == at
          and places.reach(dance, inner, tick) < places.reach(dance, outer, tick)
      )
      if is_passing_outside {
        shown = colors.get((at / 12, tick / 12))
        expect List
          .filled_by(16, step => 90 + step)
          .any(light => shown == ink.lit(Wardrobe.new().dye(outer).rgb(), light))
        crossings += 1
      }
    }
  }

  expect crossings == 12
}

test "every ribbon hangs in sight if there's a column for each, and otherwise it says so" {
  pairs = each(1..=30)
  frame = drawn(Dance.new(pairs), (48, 21), :satin)
  expect frame.text().contains("Widen the window") == (pairs > 24)
  if pairs <= 24 {
    window = Window.new(Dance.new(pairs), 48, 20)
    seen = List
      .filled_by(window.columns, column => window.bearing(column))
      .filter_map(at => cloth.strand_at(Dance.new(pairs), window.depth(39), at)?.dancer)
    expect Set.of(seen).size == 2 * pairs
  }
}
