// Paints the unrolled pole, and the marks below it.
import extra/tui { Color, Frame, Style }
import ./cloth { Strand }
import ./dance { Dance, ticks_per_beat }
import ./dyes { Rgb, Wardrobe }
import ./ink
import ./layout { Scale, Texture, Window, fit, pole_rows }
import ./places { Dancer, half_beat, place, spacing }

part proofs/pole

const wood = Rgb { red: 0x3a, green: 0x2a, blue: 0x20 }

// The box-drawing diagonals.
const down_right = "\u{2572}"
const down_left = "\u{2571}"

// Fills the frame with the pole, and with the dancers who hold the ribbons' ends in its last row.
pub fn draw(
  edit frame: Frame,
  dance: Dance,
  wardrobe: Wardrobe,
  picked: Dancer,
  texture: Texture,
  scale: Scale,
  can_shade: Bool,
) {
  if frame.rows == 0 { return }
  rows = pole_rows(frame.rows)
  window = Window.new(dance, frame.columns, rows, texture, scale)
  for row in 0..rows {
    for column in 0..window.columns {
      upper = window.strand(dance, column, 2 * row)
      (glyph, style) = match texture {
        :threads => thread_cell(dance, wardrobe, upper, window.depth(2 * row), can_shade)
        :satin => (
          "▀",
          Style {
            color: satin_color(wardrobe, upper, can_shade),
            background: satin_color(wardrobe, window.strand(dance, column, 2 * row + 1), can_shade),
          },
        )
      }

      frame.put(window.left + column, row, glyph, style)
    }
  }

  marks_row = rows
  if fit(dance, frame.columns) is :crowded {
    warning = "Widen the window to see every ribbon."
    return frame.put(0, marks_row, warning, Style { color: :yellow })
  }

  for dancer in places.inside_first(dance) {
    column = window.column(places.bearing(dance, dancer, dance.now))
    style = ink.mark_style(wardrobe, dancer, picked)
    frame.put(window.left + column, marks_row, ink.mark(dancer.ring), style)
  }
}

fn satin_color(wardrobe: Wardrobe, shown: Strand?, can_shade: Bool) -> Color {
  strand = shown else return ink.backdrop(wood, 100, can_shade)
  ink.lit(wardrobe.dye(strand.dancer).rgb(), light_on(strand))
}

fn thread_cell(
  dance: Dance,
  wardrobe: Wardrobe,
  shown: Strand?,
  depth: Size,
  can_shade: Bool,
) -> (Str, Style) {
  strand = shown else return (" ", Style { background: ink.backdrop(wood, 100, can_shade) })
  rgb = wardrobe.dye(strand.dancer).rgb()
  light = light_on(strand)
  background = ink.backdrop(rgb, light * 2 / 5, can_shade)
  (grain(dance, strand, depth), Style { color: ink.lit(rgb, light), background })
}

// The grain runs along the ribbon.
fn grain(dance: Dance, strand: Strand, depth: Size) -> Str {
  if depth >= dance.now { return "│" }
  ring = strand.dancer.ring
  if dance.beats[depth / ticks_per_beat].figure.standing == some(ring) { return "│" }
  if ring is :rose { down_right } else { down_left }
}

// Returns a percentage. A ribbon is brightest down its middle, and in shadow where it dives under.
fn light_on(strand: Strand) -> Int {
  105 - 12 * strand.across.pow(2) / place.pow(2) - 45 * strand.dip.pow(2) / place.pow(2)
}
