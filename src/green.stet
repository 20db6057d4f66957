// Draws the dance from above. The top of the circle is where the pole is cut to unroll it, so the
// middle of the cloth is the side that faces the viewer.
import math { tau }
import extra/tui { Color, Frame, Style }
import ./dance { Dance }
import ./dyes { Rgb, Wardrobe }
import ./ink
import ./places { Dancer, full_reach }

const grass = Rgb { red: 0x3f, green: 0x6b, blue: 0x38 }
const garland = Rgb { red: 0xff, green: 0xe9, blue: 0x9a }

// A position, in cells from the top left of the frame.
data Point { x: F64, y: F64 }

data Cell { column: Int, row: Int }

fn Point.cell(self) -> Cell { Cell { column: whole(@x), row: whole(@y) } }

// Returns the square of the distance to the middle of a cell, in columns.
fn Point.distance_squared(self, cell: Cell) -> F64 {
  (F64(cell.column) + 0.5 - @x).powi(2) + (2.0 * (F64(cell.row) + 0.5 - @y)).powi(2)
}

// Just over a cell's diagonal, so that dancers who are a lane apart are never in the same cell.
const narrowest_lane = 1.125

// The radii are in rows, and a row is as tall as two columns are wide.
data Ground { columns: Size, rows: Size, center: Point, middle_radius: F64, lane_width: F64 }

fn Ground.new(columns: Size, rows: Size) -> Ground {
  outer_radius = max(min((rows - 1) / 2, (columns - 2) / 4), 2)

  // On the smallest ground, lanes of that width would reach past the pole.
  lane_width = min(max(F64(outer_radius / 7), narrowest_lane), F64(outer_radius) / 2.0)
  Ground {
    columns,
    rows,
    center: Point { x: F64(columns / 2) + 0.5, y: F64(rows / 2) + 0.5 },
    middle_radius: F64(outer_radius) - lane_width,
    lane_width,
  }
}

// Returns the point that's this fraction of a lap counterclockwise from the top.
fn Ground.point(self, turn: F64, radius: F64) -> Point {
  angle = turn * tau
  Point { x: @center.x - 2.0 * radius * angle.sin(), y: @center.y - radius * angle.cos() }
}

fn Ground.position(self, dance: Dance, dancer: Dancer) -> Point {
  turn = F64(places.bearing(dance, dancer, dance.now)) / F64(places.circumference(dance))
  lanes_out = F64(places.reach(dance, dancer, dance.now)) / F64(full_reach)
  @point(turn, @middle_radius + lanes_out * @lane_width)
}

// Returns who is drawn in each cell. Dancers who are changing lanes can be less than a cell apart,
// and then one is drawn in the nearest free cell. They're left out only if no neighbor is free.
fn Ground.marks(self, dance: Dance) -> Map<Cell, Dancer> {
  var marks = Map<Cell, Dancer>(), displaced = List<(Dancer, Point)>()

  // A ring that stands goes first, so that it isn't jostled.
  for dancer in places.dancers(dance).sorted_by(dancer => not places.is_standing(dance, dancer)) {
    point = @position(dance, dancer)
    cell = point.cell()
    if marks.has(cell) { displaced.push((dancer, point)) } else { marks[cell] = dancer }
  }

  // In a crowd, many dancers want each cell, and one search that finds nothing is enough.
  var hemmed_in = Set<Cell>()
  for (dancer, point) in displaced {
    own = point.cell()
    if hemmed_in.has(own) { continue }
    free = @cells_around(own).filter(cell => not marks.has(cell))
    match free.min_by(cell => point.distance_squared(cell)) {
      some(cell) => marks[cell] = dancer
      none => _ = hemmed_in.add(own)
    }
  }

  marks
}

// Returns a cell and its neighbors, apart from the pole's and those that are off the ground.
fn Ground.cells_around(self, middle: Cell) -> List<Cell> {
  List
    .filled_by(9, at => Cell { column: middle.column + at % 3 - 1, row: middle.row + at / 3 - 1 })
    .filter(
      cell => 0 <= cell.column < @columns and 0 <= cell.row < @rows and cell != @center.cell()
    )
}

fn whole(coordinate: F64) -> Int { coordinate.floor().to_int() else panic("points are finite") }

// Fine lines are made of Braille characters, which have two dots across and four down. A cell has
// only one color, which is that of its latest dot.
type Dots { cells: Map<(Int, Int), (u32, Color)> = Map() }

const blank_braille: u32 = 0x2800
const dot_bits: [[u32; 2]; 4] = [[0x01, 0x08], [0x02, 0x10], [0x04, 0x20], [0x40, 0x80]]

fn Dots.add(edit self, point: Point, color: Color) {
  (across, down) = (whole(2.0 * point.x), whole(4.0 * point.y))
  edit cell = @cells.get_or_insert((across.floor_div(2), down.floor_div(4)), (0, color))
  cell = (cell.0 | dot_bits[down.floor_mod(4)][across.floor_mod(2)], color)
}

fn Dots.add_line(edit self, from: Point, to: Point, color: Color) {
  steps = whole(max(2.0 * (to.x - from.x).abs(), 4.0 * (to.y - from.y).abs())) + 1
  for step in 0..=steps {
    part = F64(step) / F64(steps)
    @add(Point { x: from.x + part * (to.x - from.x), y: from.y + part * (to.y - from.y) }, color)
  }
}

fn Dots.draw(self, edit frame: Frame) {
  for (column, row), (bits, color) in @cells {
    glyph = Char.of(blank_braille + bits) else panic("all eight bits are Braille")
    frame.put(column, row, "{glyph}", Style { color })
  }
}

pub fn draw(edit frame: Frame, dance: Dance, wardrobe: Wardrobe, picked: Dancer) {
  ground = Ground.new(frame.columns, frame.rows)

  // A dotted circle between the lanes shows who's inside and who's outside.
  var dots = Dots {}
  path_dots = whole(ground.middle_radius.round()) * 8
  for index in 0..path_dots {
    dots.add(ground.point(F64(index) / F64(path_dots), ground.middle_radius), ink.lit(grass, 100))
  }

  for dancer in places.inside_first(dance) {
    color = ink.lit(wardrobe.dye(dancer).rgb(), 85)
    dots.add_line(ground.center, ground.position(dance, dancer), color)
  }

  dots.draw(edit frame)
  put(edit frame, ground.center.cell(), "✿", Style { color: ink.lit(garland, 100), bold: true })
  for cell, dancer in ground.marks(dance) {
    put(edit frame, cell, ink.mark(dancer.ring), ink.mark_style(wardrobe, dancer, picked))
  }
}

fn put(edit frame: Frame, cell: Cell, glyph: Str, style: Style) {
  frame.put(cell.column, cell.row, glyph, style)
}
