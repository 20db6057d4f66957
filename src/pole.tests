import ./dance { Pairs, dance_a_tick, danced, every_change }
import ./figures { Figure, Ring }
import ./frames { cells, is_shade_of }

fn drawn(dance: Dance, size: (Int, Int), texture: Texture, scale: Scale = :usual) -> Frame {
  var frame = Frame.new(size)
  draw(edit frame, dance, Wardrobe.new(), places.dancer_at(0), texture, scale, can_shade: true)
  frame
}

// Returns the picture, with R for the grain of a rose's ribbon and t for a thorn's.
fn sketch(dance: Dance, size: (Int, Int), scale: Scale = :usual) -> Text {
  drawn(dance, size, :threads, scale).text().replace(down_right, "R").replace(down_left, "t")
}

test "before a dance, the ribbons hang straight down to their dancers, in the middle of the room" {
  lines = sketch(Dance.new(3), (26, 8)).lines().map(line => "{line.trim_end()}")
  expect lines[6] == " │││ │││ │││ │││ │││ │││"
  expect lines[7] == "   ●   ◆   ●   ◆   ●   ◆"
}

test "over one, under one makes bands of each ring, which run on across the edges" {
  picture = sketch(danced(2, List.filled(4, Figure.over_one)), (16, 15))
  expect picture.lines()[4..8].join("\n") == """
    tRRRRRtttRRRRRtt
    tRRRRRRRtRRRRRRR
    tttRRRtttttRRRtt
    tttRtttttttRtttt
    """
}

test "the ribbons of a ring that stands run straight down" {
  picture = sketch(danced(2, List.filled(4, Figure.roses_stand)), (16, 15))
  woven = picture.lines()[..8].join("")
  expect woven.contains("│") and woven.contains("t") and not woven.contains("R")
}

test "a long dance scrolls, and keeps the weaving and the loose ends in sight" {
  picture = sketch(danced(6, List.filled(101, Figure.over_two)), (48, 21))
  for row, line in picture.lines()[..20] { expect line.contains("│") == (row >= 15) }
}

test "a pole of one row shows the latest beat, and not just loose ribbons" {
  dance = danced(6, List.filled(each(1, 2, 9), Figure.barbers_pole))
  picture = sketch(dance, (48, 2), each(Scale.all))
  expect picture.lines()[0].contains("R") and not picture.contains("│")
}

test "on the screen, each crossing has the color of the dancer who was outside" {
  // At this size a place is 4 columns wide, and a beat is 4 half-rows tall.
  dance = danced(3, [each(Figure.all), each(Figure.all), :over_one, :roses_stand])
  screen = cells(drawn(dance, (24, 20), :satin))
  var crossings = 0
  for tick in 0..dance.now {
    for (outer, _) in places.passes_at(dance, tick) {
      (column, half_row) = (places.bearing(dance, outer, tick) / 12, tick / 12)
      (_, style) = screen[half_row / 2][column]
      color = if half_row % 2 == 0 { style.color } else { style.background }

      // The ribbon that's on top isn't in shadow.
      expect is_shade_of(color, outer, dimmest: 90)
      crossings += 1
    }
  }

  expect crossings == 12
}

test "every ribbon hangs in sight if there's a column for each, and otherwise it says so" {
  pairs = each(1..=30)
  frame = drawn(Dance.new(pairs), (48, 21), :satin)
  expect frame.text().contains("Widen the window") == (pairs > 24)
  if pairs <= 24 {
    window = Window.usual(Dance.new(pairs), 48, 20)
    seen = List
      .filled_by(window.columns, column => window.bearing(column))
      .filter_map(at => cloth.strand_at(Dance.new(pairs), window.depth(39), at)?.dancer)
    expect Set.of(seen).size == 2 * pairs
  }
}

// From a sliver to a wide screen, with rooms that do and don't divide among the pairs.
const sizes: List<(Int, Int)> = [(13, 5), (31, 8), (48, 20), (53, 11), (97, 30)]

// Every figure in turn, which is long enough to scroll at most sizes.
fn medley(pairs: Pairs, ticks: Size) -> Dance {
  var dance = Dance.new(pairs)
  for tick in 0..ticks {
    dance_a_tick(edit dance, Figure.all[tick / 100 % Figure.all.size])
  }

  dance
}

test "the painted columns show exactly one lap of the cloth, however many pairs there are" {
  (size, texture, scale) = (each(sizes), each(Texture.all), each(Scale.all))
  dance = medley(each(1, 2, 5, 7, 12, 24, 25, 60), each(130, 1001))
  window = Window.new(dance, size.0, size.1 - 1, texture, scale)
  for row, line in cells(drawn(dance, size, texture, scale))[..size.1 - 1] {
    // The pole's width is read from the picture, so that a lost or a repeated column shows.
    painted = line.filter(((_, style)) => style.background is not :usual)
    expect painted.size > size.0 / 2 and line.size == (size.0 - painted.size) / 2 + painted.size

    // Loose ribbons narrow by 1 in each tick, until they're just wider than a column.
    half_column = places.circumference(dance) / (2 * painted.size)
    deepest = dance.now + max(cloth.woven_half_width - half_column - 1, 1)
    for column, (char, style) in painted {
      at = (2 * column + 1) * places.circumference(dance) / (2 * painted.size)
      for half in 0..if texture is :satin { 2 } else { 1 } {
        color = if half == 0 { style.color } else { style.background }
        depth = (2 * (window.top + 2 * row + half) + 1) * ticks_per_beat / (2 * window.beat_height)
        match cloth.strand_at(dance, min(depth, deepest), at) {
          none => {
            expect if texture is :satin { color == ink.lit(wood, 100) } else { char == ' ' }
          }
          some(strand) => { expect is_shade_of(color, strand.dancer) }
        }
      }
    }
  }
}

test "the pattern repeats for each pair, and runs on from the right edge to the left" {
  (size, pairs) = (each(sizes), each(1..=6))
  var dance = Dance.new(pairs)
  for figure in Figure.all.filter(figure => figure != :basket) {
    for _ in 0..100 { dance.step_forward(figure) }
    for line in cells(drawn(dance, size, :threads))[..size.1 - 1] {
      threads = line.filter(((_, style)) => style.background is not :usual).map(((char, _)) => char)
      expect threads.size > 0 and threads.size % pairs == 0
      one_pair = threads.size / pairs
      expect threads[one_pair..] + threads[..one_pair] == threads
    }
  }
}

// Returns the character for a woven ribbon, which is all that tells the rings apart without color.
table thread_for(figure: Figure, ring: Ring) -> Str {
  :roses_stand  | :rose  => "│"
  :thorns_stand | :thorn => "│"
  _             | :rose  => down_right
  _             | :thorn => down_left
}

// Checks the cell of each crossing that hasn't scrolled away, and returns how many there were.
fn checked_crossings(
  dance: Dance,
  size: (Int, Int),
  texture: Texture,
  scale: Scale = :usual,
) -> Int {
  window = Window.new(dance, size.0, size.1 - 1, texture, scale)
  screen = cells(drawn(dance, size, texture, scale))
  var crossings = 0
  for tick in places.half_beat..=dance.now by ticks_per_beat {
    half_row = tick * window.beat_height / ticks_per_beat - window.top
    if half_row < 0 { continue }
    for (outer, _) in places.passes_at(dance, tick) {
      column = places.bearing(dance, outer, tick) * window.columns / places.circumference(dance)
      (char, style) = screen[half_row / 2][window.left + column]
      is_lower = texture is :satin and half_row % 2 == 1
      expect is_shade_of(if is_lower { style.background } else { style.color }, outer)

      // A crossing that was made just now can be in the row where the ribbons come loose.
      if texture is :threads and tick + places.half_beat <= dance.now {
        expect "{char}" == thread_for(dance.beats[tick / ticks_per_beat].figure, outer.ring)
      }

      crossings += 1
    }
  }

  crossings
}

test "each crossing shows the outside ribbon, in both textures, before and after the pole scrolls" {
  (size, texture, pairs) = (each(sizes), each(Texture.all), each(1, 2, 3, 6))
  var dance = Dance.new(pairs)
  for figure in every_change() {
    // This is out of step with the beat, so the picture is seen at every stage of a pass.
    for _ in 0..ticks_per_beat + 1 { dance_a_tick(edit dance, figure) }
    expect checked_crossings(dance, size, texture) >= pairs
  }

  expect Window.usual(dance, size.0, size.1 - 1).top > 0
}

test "each crossing shows the outside ribbon, down to one column for each ribbon" {
  (pairs, columns_per_pair, rows) = (each(5, 24), each(2..=12), each(7, 10, 13, 16, 24))
  size = (pairs * columns_per_pair + 1, rows)
  texture = each(Texture.all)
  for ticks in [300, 500, 700] {
    expect checked_crossings(medley(pairs, ticks), size, texture) >= pairs
  }
}

test "squeezed, every crossing is in sight, or as many of the latest as there's room for" {
  (size, texture, pairs) = (each(sizes), each(Texture.all), each(1, 2, 6))
  most_beats = if texture is :satin { 2 * (size.1 - 1) } else { size.1 - 1 }
  var dance = Dance.new(pairs)
  for figure in every_change()[..most_beats + 3] {
    // This is out of step with the beat, so the picture is seen at every stage of a pass.
    for _ in 0..ticks_per_beat + 1 { dance_a_tick(edit dance, figure) }
    still_to_meet = if 0 < dance.now % ticks_per_beat < places.half_beat { 1 } else { 0 }
    beats_met = min(dance.beats.size, most_beats) - still_to_meet
    expect checked_crossings(dance, size, texture, :squeezed) == beats_met * pairs
  }
}

test "squeezed, the longest card's dance shows its latest beats" {
  dance = medley(24, 100_000 * ticks_per_beat)
  expect checked_crossings(dance, (48, 20), :satin, :squeezed) == 38 * 24
  expect checked_crossings(dance, (48, 20), :threads, :squeezed) == 19 * 24
}

test "squeezed beats are as tall as will fit, and one that's under way counts whole" {
  // The pole has 19 rows, and a beat of four pairs usually takes 6 half-rows.
  (beats, in_satin, in_threads) = each(
    (1, 6, 6),
    (6, 6, 6),
    (7, 5, 5),
    (9, 4, 4),
    (12, 3, 3),
    (13, 2, 2),
    (19, 2, 2),
    (20, 1, 2),
    (39, 1, 2),
  )
  dance = medley(4, beats * ticks_per_beat - each(0, ticks_per_beat - 1))
  expect Window.new(dance, 48, 19, :satin, :squeezed).beat_height == in_satin
  expect Window.new(dance, 48, 19, :threads, :squeezed).beat_height == in_threads
}

test "squeezing leaves the marks below the pole, and a bare pole, as they are" {
  (size, texture) = (each(sizes), each(Texture.all))
  dance = medley(each(1, 5, 24, 60), each(0, 130, 1001))
  usual = cells(drawn(dance, size, texture))
  squeezed = cells(drawn(dance, size, texture, :squeezed))
  expect squeezed.last() == usual.last()
  if not dance.has_begun() { expect squeezed == usual }
}

test "below the pole, the outside dancer of each pass is the one in sight" {
  dance = medley(each(1, 5, 24), each(0..15) * ticks_per_beat + places.half_beat)
  window = Window.usual(dance, 48, 19)
  marks = cells(drawn(dance, (48, 20), :satin))[19]
  expect marks.count(((char, _)) => char != ' ') == dance.pairs
  for (outer, _) in places.passes_at(dance, dance.now) {
    at = places.bearing(dance, outer, dance.now)
    (char, style) = marks[window.left + at * window.columns / places.circumference(dance)]
    expect "{char}" == ink.mark(outer.ring) and is_shade_of(style.color, outer)
  }
}

test "with two columns for a pair, the loose ribbons stay in sight as their dancers pass" {
  lines = sketch(medley(24, places.half_beat), (48, 20)).lines().map(line => "{line}")
  for line in lines[1..19] { expect line.contains("│") }
}

test "at every tick, each ribbon is painted all the way from the weaving down to its dancer" {
  (pairs, columns_per_pair, texture) = (each(1, 2, 5), each(2..=9), each(Texture.all))
  size = (pairs * columns_per_pair, 16)
  var dance = Dance.new(pairs)
  for figure in [Figure.over_one, :roses_stand, :basket, :thorns_stand] {
    for _ in 0..ticks_per_beat {
      dance_a_tick(edit dance, figure)
      expect_loose_ribbons(dance, size, texture)
    }
  }
}

// Above each dancer hangs their own ribbon, or that of a dancer who's less than a place away.
fn expect_loose_ribbons(dance: Dance, size: (Int, Int), texture: Texture) {
  window = Window.usual(dance, size.0, size.1 - 1)
  screen = cells(drawn(dance, size, texture))
  (dancers, lap) = (places.dancers(dance), places.circumference(dance))
  for dancer in dancers {
    at = places.bearing(dance, dancer, dance.now)
    close = dancers.filter(
      other => not (place <= (places.bearing(dance, other, dance.now) - at).abs() <= lap - place)
    )
    for row in 0..size.1 - 1 {
      if window.depth(2 * row) >= dance.now + ticks_per_beat / 4 {
        (_, style) = screen[row][window.left + at * window.columns / lap]
        expect close.any(other => is_shade_of(style.color, other))
      }
    }
  }
}
