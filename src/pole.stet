// Draws the unrolled pole. A cell is about twice as tall as it's wide, so heights are in half-rows.
import extra/tui { Color, Frame, Style }
import ./cloth { Strand }
import ./dance { Dance, ticks_per_beat }
import ./dyes { Rgb, Wardrobe }
import ./ink
import ./places { Dancer, place }

const wood = Rgb { red: 0x3a, green: 0x2a, blue: 0x20 }

// Satin is made of shaded half-blocks, which need many colors. Threads can be read with none.
pub type Texture = satin | threads

// The box-drawing diagonals.
const down_right = "\u{2572}"
const down_left = "\u{2571}"

// The part of the pole that's on the screen. It starts at the column `left`, and `top` is how many
// half-rows have scrolled away.
data Window { left: Int, columns: Size, circumference: Int, beat_height: Int, top: Int }

// Returns whether there are more ribbons than columns, so that some can't be seen.
fn is_crowded(dance: Dance, room: Size) -> Bool { 2 * dance.pairs > room }

fn Window.new(dance: Dance, room: Size, rows: Size) -> Window {
  // Giving every pair the same whole number of columns keeps the weave even.
  columns = if is_crowded(dance, room) { room } else { room / dance.pairs * dance.pairs }

  // Ribbons slope at about 45 degrees, unless that would leave fewer than six beats in sight.
  beat_height = max(min(columns.ceil_div(2 * dance.pairs), rows / 3), 2)

  // The weaving goes three quarters of the way down, and from then on the pole scrolls.
  woven_rows = dance.now * beat_height / ticks_per_beat / 2
  top = 2 * max(woven_rows - rows * 3 / 4, 0)
  circumference = places.circumference(dance)
  Window { left: (room - columns) / 2, columns, circumference, beat_height, top }
}

fn Window.bearing(self, column: Size) -> Int { (2 * column + 1) * @circumference / (2 * @columns) }

fn Window.column(self, bearing: Int) -> Int { bearing * @columns / @circumference }

fn Window.depth(self, half_row: Size) -> Size {
  (2 * (@top + half_row) + 1) * ticks_per_beat / (2 * @beat_height)
}

// Fills the frame with the pole, and with the dancers who hold the ribbons' ends in its last row.
pub fn draw(edit frame: Frame, dance: Dance, wardrobe: Wardrobe, picked: Dancer, texture: Texture) {
  if frame.rows == 0 { return }
  rows = frame.rows - 1
  window = Window.new(dance, frame.columns, rows)
  for row in 0..rows {
    for column in 0..window.columns {
      (upper, lower, at) =
        (window.depth(2 * row), window.depth(2 * row + 1), window.bearing(column))
      (glyph, style) = match texture {
        :threads => thread_cell(dance, wardrobe, upper, at)
        :satin => (
          "▀",
          Style {
            color: satin_color(dance, wardrobe, upper, at),
            background: satin_color(dance, wardrobe, lower, at),
          },
        )
      }

      frame.put(window.left + column, row, glyph, style)
    }
  }

  if is_crowded(dance, frame.columns) {
    return frame.put(0, rows, "Widen the window to see every ribbon.", Style { color: :yellow })
  }

  for dancer in places.inside_first(dance) {
    column = window.column(places.bearing(dance, dancer, dance.now))
    style = ink.mark_style(wardrobe, dancer, picked)
    frame.put(window.left + column, rows, ink.mark(dancer.ring), style)
  }
}

fn satin_color(dance: Dance, wardrobe: Wardrobe, depth: Size, at: Int) -> Color {
  strand = cloth.strand_at(dance, depth, at) else return ink.lit(wood, 100)
  ink.lit(wardrobe.dye(strand.dancer).rgb(), light_on(strand))
}

fn thread_cell(dance: Dance, wardrobe: Wardrobe, depth: Size, at: Int) -> (Str, Style) {
  strand =
    cloth.strand_at(dance, depth, at) else return (" ", Style { background: ink.lit(wood, 100) })
  rgb = wardrobe.dye(strand.dancer).rgb()
  light = light_on(strand)
  style = Style { color: ink.lit(rgb, light), background: ink.lit(rgb, light * 2 / 5) }
  (grain(dance, strand, depth), style)
}

// The grain runs along the ribbon.
fn grain(dance: Dance, strand: Strand, depth: Size) -> Str {
  if depth >= dance.now { return "│" }
  ring = strand.dancer.ring
  if dance.beats[depth / ticks_per_beat].figure.standing == some(ring) { return "│" }
  if ring is :rose { down_right } else { down_left }
}

// Returns a percentage. A ribbon is brightest down its middle, and in shadow where it dives under.
fn light_on(strand: Strand) -> Int {
  105 - 12 * strand.across.pow(2) / place.pow(2) - 45 * strand.dip.pow(2) / place.pow(2)
}
