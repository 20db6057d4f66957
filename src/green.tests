import ./dance as history
import ./figures { Figure }

const columns = 30
const rows = 15

// Returns the columns and rows from the pole to each place where this character is drawn.
fn offsets(dance: Dance, mark: Char) -> List<(Int, Int)> {
  var frame = Frame.new((columns, rows)), found = List<(Int, Int)>()
  draw(edit frame, dance, Wardrobe.new(), places.dancer_at(0))
  for row, line in frame.text().lines() {
    for column, char in line.char_list() {
      if char == mark { found.push((column - columns / 2, row - rows / 2)) }
    }
  }

  found
}

// Returns the squares of those distances, in columns.
fn distances(dance: Dance, mark: Char) -> List<Int> {
  offsets(dance, mark).map(((across, down)) => across.pow(2) + (2 * down).pow(2))
}

test "roses circle counterclockwise and thorns clockwise" {
  expect offsets(Dance.new(1), '✿') == [(0, 0)]
  expect offsets(Dance.new(1), '●') == [(-12, 0)] and offsets(Dance.new(1), '◆') == [(12, 0)]

  // They set off from the two sides, and first meet at the bottom.
  var dance = Dance.new(1)
  for _ in 0..places.half_beat { dance.step_forward(:over_one) }
  expect offsets(dance, '●') == [(0, 7)] and offsets(dance, '◆') == [(0, 5)]
}

test "at a pass, every dancer is in sight, and the outside ring is drawn farther out" {
  (figure, beat) = (each(Figure.all.filter(figure => figure != :basket)), each(0..4))
  var dance = history.danced(6, List.filled(beat, figure))
  for _ in 0..places.half_beat { dance.step_forward(figure) }

  (roses, thorns) = (distances(dance, '●'), distances(dance, '◆'))
  (outer, inner) = if figure.outside(beat, 0) is :rose { (roses, thorns) } else { (thorns, roses) }
  expect roses.size == 6 and thorns.size == 6
  expect outer.all(far => inner.all(near => far > near))
}
