import ./dance { dance_a_tick, danced, every_change, ticks_per_beat }
import ./figures { Figure }
import ./frames

// The size of this picture on a screen of 80 by 24.
const columns = 30
const rows = 15

// Returns the columns and rows from the pole to each place where this character is drawn.
fn offsets(dance: Dance, mark: Char) -> List<(Int, Int)> {
  var frame = Frame.new((columns, rows)), found = List<(Int, Int)>()
  draw(edit frame, dance, Wardrobe.new(), places.dancer_at(0))
  for row, line in frame.text().lines() {
    for column, char in line.char_list() {
      if char == mark { found.push((column - columns / 2, row - rows / 2)) }
    }
  }

  found
}

// Returns the squares of those distances, in columns.
fn distances(dance: Dance, mark: Char) -> List<Int> {
  offsets(dance, mark).map(((across, down)) => across.pow(2) + (2 * down).pow(2))
}

test "roses circle counterclockwise and thorns clockwise" {
  expect offsets(Dance.new(1), '✿') == [(0, 0)]
  expect offsets(Dance.new(1), '●') == [(-12, 0)] and offsets(Dance.new(1), '◆') == [(12, 0)]

  // They set off from the two sides, and first meet at the bottom.
  var dance = Dance.new(1)
  for _ in 0..places.half_beat { dance.step_forward(:over_one) }
  expect offsets(dance, '●') == [(0, 7)] and offsets(dance, '◆') == [(0, 5)]
}

test "at a pass, every dancer is in sight, and the outside ring is drawn farther out" {
  (figure, beat) = (each(Figure.all.filter(figure => figure != :basket)), each(0..4))
  var dance = danced(6, List.filled(beat, figure))
  for _ in 0..places.half_beat { dance.step_forward(figure) }

  (roses, thorns) = (distances(dance, '●'), distances(dance, '◆'))
  (outer, inner) = if figure.outside(beat, 0) is :rose { (roses, thorns) } else { (thorns, roses) }
  expect roses.size == 6 and thorns.size == 6
  expect outer.all(far => inner.all(near => far > near))
}

// The sizes of this picture on screens of 60 by 20 and 80 by 24, with the numbers of pairs that
// README.md promises there.
const roomy_dances: List<(Size, Size, Size)> = List.filled_by(16, index => (22, 10, index + 1))
  + List.filled_by(24, index => (30, 15, index + 1))

test "at every tick, each dancer has a cell of their own, at or beside where they are" {
  (across, down, pairs) = each(roomy_dances)
  ground = Ground.new(across, down)
  var dance = Dance.new(pairs)
  for figure in every_change() {
    for _ in 0..ticks_per_beat {
      dance_a_tick(edit dance, figure)
      marks = ground.marks(dance)
      expect marks.size == 2 * pairs and Set.of(marks.values()).size == 2 * pairs
      for cell, dancer in marks {
        own = ground.position(dance, dancer).cell()
        expect (cell.column - own.column).abs() <= 1 and (cell.row - own.row).abs() <= 1
        expect 0 <= cell.column < across and 0 <= cell.row < down and cell != ground.center.cell()
      }
    }
  }
}

test "of two who pass, the outside dancer is drawn farther from the pole, in every figure" {
  pairs = each(1..=24)
  ground = Ground.new(columns, rows)
  var dance = Dance.new(pairs), passes = 0
  for figure in every_change() {
    for _ in 0..places.half_beat { dance_a_tick(edit dance, figure) }
    var from_pole = Map<Dancer, F64>()
    for cell, dancer in ground.marks(dance) {
      from_pole[dancer] = ground.center.distance_squared(cell)
    }

    for (outer, inner) in places.passes_at(dance, dance.now) {
      expect from_pole.get(outer) is some(far) and from_pole.get(inner) is some(near) and far > near
      passes += 1
    }

    for _ in 0..places.half_beat { dance_a_tick(edit dance, figure) }
  }

  expect passes == pairs * dance.beats.size
}

test "dancers who are a lane apart never need the same cell, at any angle" {
  ground = Ground.new(each(14, 22, 30, 61, 120), each(7, 10, 15, 21, 31, 60))
  for degree in 0..360 {
    turn = F64(degree) / 360.0
    for lane in [-1.0, 1.0] {
      beside = ground.point(turn, ground.middle_radius + lane * ground.lane_width)
      expect beside.cell() != ground.point(turn, ground.middle_radius).cell()
    }
  }
}

test "a ring that stands isn't jostled by the other" {
  (figure, mark) = each((Figure.roses_stand, '●'), (Figure.thorns_stand, '◆'))
  var dance = Dance.new(each(4, 8, 13, 24))
  dance.step_forward(figure)
  homes = offsets(dance, mark)
  for _ in 0..2 * ticks_per_beat {
    dance.step_forward(figure)
    expect offsets(dance, mark) == homes
  }
}

test "each dancer is drawn in their own color, in the direction of their bearing" {
  var dance = danced(each(1, 5, 12, 24), [:over_two, :thorns_stand, :basket])
  for _ in 0..each(0, 12, 24, 37) { dance.step_forward(:over_one) }
  var frame = Frame.new((columns, rows))
  draw(edit frame, dance, Wardrobe.new(), places.dancer_at(0))
  screen = frames.cells(frame)
  for cell, dancer in Ground.new(columns, rows).marks(dance) {
    (char, style) = screen[cell.row][cell.column]
    expect "{char}" == ink.mark(dancer.ring)
    expect style.color == ink.lit(Wardrobe.new().dye(dancer).rgb(), 100)

    // Counterclockwise from the top, in laps. A cell on the inside lane is about 1/30 of one.
    seen = (F64(columns / 2 - cell.column) / 2.0).atan2(F64(rows / 2 - cell.row)) / tau
    off = seen - F64(places.bearing(dance, dancer, dance.now)) / F64(places.circumference(dance))
    expect (off - off.round()).abs() < 1.0 / 30.0
  }
}
