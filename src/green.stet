// Draws the dance from above. The top of the circle is where the pole is cut to unroll it, so the
// middle of the cloth is the side that faces the viewer.
import math { tau }
import extra/tui { Color, Frame, Style }
import ./dance { Dance }
import ./dyes { Rgb, Wardrobe }
import ./ink
import ./places { Dancer, full_reach }

const grass = Rgb { red: 0x3f, green: 0x6b, blue: 0x38 }
const garland = Rgb { red: 0xff, green: 0xe9, blue: 0x9a }

// A position, in cells from the top left of the frame.
data Point { x: F64, y: F64 }

// The radii are in rows, and a row is as tall as two columns are wide.
data Ground { center: Point, middle_radius: F64, lane_width: F64 }

fn Ground.new(columns: Size, rows: Size) -> Ground {
  outer_radius = max(min((rows - 1) / 2, (columns - 2) / 4), 2)
  lane_width = max(outer_radius / 7, 1)
  Ground {
    center: Point { x: F64(columns / 2) + 0.5, y: F64(rows / 2) + 0.5 },
    middle_radius: F64(outer_radius - lane_width),
    lane_width: F64(lane_width),
  }
}

// Returns the point that's this fraction of a lap counterclockwise from the top.
fn Ground.point(self, turn: F64, radius: F64) -> Point {
  angle = turn * tau
  Point { x: @center.x - 2.0 * radius * angle.sin(), y: @center.y - radius * angle.cos() }
}

fn Ground.position(self, dance: Dance, dancer: Dancer) -> Point {
  turn = F64(places.bearing(dance, dancer, dance.now)) / F64(places.circumference(dance))
  lanes_out = F64(places.reach(dance, dancer, dance.now)) / F64(full_reach)
  @point(turn, @middle_radius + lanes_out * @lane_width)
}

fn whole(coordinate: F64) -> Int { coordinate.floor().to_int() else panic("points are finite") }

// Fine lines are made of Braille characters, which have two dots across and four down. A cell has
// only one color, which is that of its latest dot.
type Dots { cells: Map<(Int, Int), (u32, Color)> = Map() }

const blank_braille: u32 = 0x2800
const dot_bits: [[u32; 2]; 4] = [[0x01, 0x08], [0x02, 0x10], [0x04, 0x20], [0x40, 0x80]]

fn Dots.add(edit self, point: Point, color: Color) {
  (across, down) = (whole(2.0 * point.x), whole(4.0 * point.y))
  edit cell = @cells.get_or_insert((across.floor_div(2), down.floor_div(4)), (0, color))
  cell = (cell.0 | dot_bits[down.floor_mod(4)][across.floor_mod(2)], color)
}

fn Dots.add_line(edit self, from: Point, to: Point, color: Color) {
  steps = whole(max(2.0 * (to.x - from.x).abs(), 4.0 * (to.y - from.y).abs())) + 1
  for step in 0..=steps {
    part = F64(step) / F64(steps)
    @add(Point { x: from.x + part * (to.x - from.x), y: from.y + part * (to.y - from.y) }, color)
  }
}

fn Dots.draw(self, edit frame: Frame) {
  for (column, row), (bits, color) in @cells {
    glyph = Char.of(blank_braille + bits) else panic("all eight bits are Braille")
    frame.put(column, row, "{glyph}", Style { color })
  }
}

pub fn draw(edit frame: Frame, dance: Dance, wardrobe: Wardrobe, picked: Dancer) {
  ground = Ground.new(frame.columns, frame.rows)
  dancers = places.inside_first(dance)

  // A dotted circle between the lanes shows who's inside and who's outside.
  var dots = Dots {}
  path_dots = whole(ground.middle_radius) * 8
  for index in 0..path_dots {
    dots.add(ground.point(F64(index) / F64(path_dots), ground.middle_radius), ink.lit(grass, 100))
  }

  for dancer in dancers {
    color = ink.lit(wardrobe.dye(dancer).rgb(), 85)
    dots.add_line(ground.center, ground.position(dance, dancer), color)
  }

  dots.draw(edit frame)
  put(edit frame, ground.center, "✿", Style { color: ink.lit(garland, 100), bold: true })
  for dancer in dancers {
    style = ink.mark_style(wardrobe, dancer, picked)
    put(edit frame, ground.position(dance, dancer), ink.mark(dancer.ring), style)
  }
}

fn put(edit frame: Frame, point: Point, glyph: Str, style: Style) {
  frame.put(whole(point.x), whole(point.y), glyph, style)
}
