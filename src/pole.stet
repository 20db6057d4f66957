// Paints the unrolled pole, and the marks below it.
import extra/tui { Color, Frame, Style }
import ./cloth { Strand }
import ./dance { Dance, ticks_per_beat }
import ./dyes { Rgb, Wardrobe }
import ./ink
import ./layout { Scale, Texture, Window, fit, pole_rows }
import ./places { Dancer, half_beat, place, spacing }

part proofs/pole

const wood = Rgb { red: 0x3a, green: 0x2a, blue: 0x20 }

// The box-drawing diagonals.
const down_right = "\u{2572}"
const down_left = "\u{2571}"

// Fills the frame with the pole, and with the dancers who hold the ribbons' ends in its last row.
pub fn draw(
  edit frame: Frame,
  dance: Dance,
  wardrobe: Wardrobe,
  picked: Dancer,
  texture: Texture,
  scale: Scale,
  can_shade: Bool,
) {
  if frame.rows == 0 { return }
  rows = pole_rows(frame.rows)
  window = Window.new(dance, frame.columns, rows, texture, scale)
  for row in 0..rows {
    for column in 0..window.columns {
      upper = window.strand(dance, column, 2 * row)
      (glyph, style) = match texture {
        :threads => thread_cell(dance, wardrobe, upper, window.depth(2 * row), can_shade)
        :satin => (
          "▀",
          Style {
            color: satin_color(wardrobe, upper, can_shade),
            background: satin_color(wardrobe, window.strand(dance, column, 2 * row + 1), can_shade),
          },
        )
      }

      frame.put(window.left + column, row, glyph, style)
    }
  }

  marks_row = rows
  if fit(dance, frame.columns) is :crowded {
    warning = "Widen the window to see every ribbon."
    return frame.put(0, marks_row, warning, Style { color: :yellow })
  }

  for dancer in places.inside_first(dance) {
    column = window.column(places.bearing(dance, dancer, dance.now))
    style = ink.mark_style(wardrobe, dancer, picked)
    frame.put(window.left + column, marks_row, ink.mark(dancer.ring), style)
  }
}

fn satin_color(wardrobe: Wardrobe, shown: Strand?, can_shade: Bool) -> Color {
  strand = shown else return ink.backdrop(wood, 100, can_shade)
  ink.lit(wardrobe.dye(strand.dancer).rgb(), light_on(strand))
}

fn thread_cell(
  dance: Dance,
  wardrobe: Wardrobe,
  shown: Strand?,
  depth: Size,
  can_shade: Bool,
) -> (Str, Style) {
  strand = shown else return (" ", Style { background: ink.backdrop(wood, 100, can_shade) })
  rgb = wardrobe.dye(strand.dancer).rgb()
  light = light_on(strand)
  background = ink.backdrop(rgb, light * 2 / 5, can_shade)
  (grain(dance, strand, depth), Style { color: ink.lit(rgb, light), background })
}

// The grain runs along the ribbon.
fn grain(dance: Dance, strand: Strand, depth: Size) -> Str {
  if depth >= dance.now { return "│" }
  ring = strand.dancer.ring
  if dance.beats[depth / ticks_per_beat].figure.standing == some(ring) { return "│" }
  if ring is :rose { down_right } else { down_left }
}

// Returns a percentage. A ribbon is brightest down its middle, and in shadow where it dives under.
fn light_on(strand: Strand) -> Int {
  105 - 12 * strand.across.pow(2) / place.pow(2) - 45 * strand.dip.pow(2) / place.pow(2)
}

// What the picture of the pole leaves out.
pub type Hint = beats_out_of_sight(Int) | too_narrow | too_squeezed

// Returns the hint for what `draw` paints in a frame of this size.
pub fn hint(dance: Dance, room: Size, frame_rows: Size, texture: Texture, scale: Scale) -> Hint? {
  if not dance.has_begun() { return none }
  window = Window.new(dance, room, pole_rows(frame_rows), texture, scale)
  if scale is :squeezed and window.top > 0 {
    return :beats_out_of_sight(window.top / window.beat_height)
  }

  match fit(dance, room) {
    :crowded => none  // `draw` asks for room itself, in place of the marks.
    :narrow => :too_narrow
    :roomy => if window.beat_height == 1 { :too_squeezed } else { none }
  }
}

// **No beat goes missing unsaid.** In the squeezed view, the beats that aren't wholly in sight are
// just the earliest ones that the hint counts, and with no count there are none.
pub proof fn hint_counts_what_is_out_of_sight(
  dance: Dance,
  room: Size,
  frame_rows: Size,
  texture: Texture,
  beat: Size,
) {
  require beat < dance.beats.size

  spec rows = max(frame_rows - 1, 0)
  spec is_in_sight = Window.new(dance, room, rows, texture, :squeezed).shows_beat(beat, rows)

  claim match hint(dance, room, frame_rows, texture, :squeezed) {
    some(:beats_out_of_sight(count)) =>
      1 <= count <= dance.beats.size and is_in_sight == (beat >= count)
    else => is_in_sight
  }
}

// Each hint is given just when it applies, and the count comes first.
pub proof fn hint_is_given_when_it_applies(
  dance: Dance,
  room: Size,
  frame_rows: Size,
  texture: Texture,
  scale: Scale,
) {
  spec rows = max(frame_rows - 1, 0)
  spec beats = dance.beats.size
  spec most_beats = if texture is :satin { 2 * rows } else { rows }

  claim hint(dance, room, frame_rows, texture, scale)
    == if scale is :squeezed and beats > most_beats {
      some(Hint.beats_out_of_sight(beats - most_beats))
    } else if beats > 0 and 2 * dance.pairs <= room < 3 * dance.pairs {
      some(Hint.too_narrow)
    } else if scale is :squeezed and beats > rows and room >= 3 * dance.pairs {
      some(Hint.too_squeezed)
    } else {
      none
    }
}

// What would be drawn beyond one edge of the screen's pole is what's drawn at the other.
pub proof fn drawn_edges_join(
  dance: Dance,
  room: Size,
  rows: Size,
  texture: Texture,
  scale: Scale,
  column: Size,
  a_lap_on: Size,
  half_row: Size,
) {
  spec window = Window.new(dance, room, rows, texture, scale)

  require window.columns > 0, a_lap_on == column + window.columns

  claim if window.strand(dance, a_lap_on, half_row) returns beyond {
    if window.strand(dance, column, half_row) returns within { beyond == within }
  }

  if min(window.depth(half_row), window.deepest(dance)) returns depth {
    if window.bearing(column) returns at {
      if window.bearing(a_lap_on) returns further { cloth.edges_join(dance, depth, at, further) }
    }
  }
}

// **Outside is on top, on the screen.** If there's a column for each ribbon, the cell in which two
// dancers met shows the ribbon of the one who was farther from the pole. That holds at any size, in
// satin and in threads, in either view and however far the pole has scrolled.
pub proof fn outside_is_drawn_on_top(
  dance: Dance,
  outer: Dancer,
  inner: Dancer,
  met: Size,
  room: Size,
  rows: Size,
  texture: Texture,
  scale: Scale,
  column: Size,
  half_row: Size,
) {
  require met <= dance.now, outer.number < dance.pairs, inner.number < dance.pairs
  require places.bearing(dance, outer, met) == places.bearing(dance, inner, met)
  require places.reach(dance, outer, met) > places.reach(dance, inner, met)
  require room >= 2 * dance.pairs

  spec window = Window.new(dance, room, rows, texture, scale)
  spec met_in = met * window.beat_height / ticks_per_beat - window.top

  require column == window.column(places.bearing(dance, outer, met))

  // Satin draws that half of the cell, and threads draw the upper half.
  require half_row == met_in or (texture is :threads and half_row == met_in - met_in % 2)
  require met_in >= 0

  claim column < window.columns
  claim if window.strand(dance, column, half_row) returns shown { shown?.dancer == some(outer) }

  spec per_pair = room / dance.pairs
  spec beat = met / ticks_per_beat
  spec there = places.bearing(dance, outer, met)
  places.how_dancers_meet(dance, outer, inner, met)
  prove window.beat_height <= 2 or per_pair >= 5
  prove window.columns == per_pair * dance.pairs and window.circumference == dance.pairs * spacing

  // In threads, no two beats' crossings share a row.
  prove texture is :satin or (window.beat_height >= 2 and window.top % 2 == 0)
  one_pair_is_like_all(there, column, per_pair, dance.pairs)
  column_is_close(there, per_pair)
  half_row_is_close(met, window.beat_height, window.top + half_row)
  if dance.beats[beat].figure.standing is not none {
    met_at_a_standing_place(dance, outer, inner, met)
  }

  if window.depth(half_row) returns depth {
    if window.bearing(column) returns at {
      // The cell's point is so close to the meeting that neither ribbon can have drifted off it.
      spec speed = if dance.beats[beat].figure.standing is none { 1 } else { 2 }
      prove (at - there).abs() + (depth - met).abs() * speed < cloth.woven_half_width
      lies_near_the_meeting(dance, outer, met, depth, at)

      // The inner one lies there too, so this is a point of the crossing.
      lies_near_the_meeting(dance, inner, met, depth, at)
      cloth.outside_is_on_top_all_across(dance, outer, inner, met, depth, at)
      prove if window.deepest(dance) returns deepest { depth <= deepest }
    }
  }
}

// **No ribbon breaks, on the screen.** If there's a column for each ribbon, none falls between two
// columns. In every half-row, woven or loose, the column that a dancer's path goes through shows
// their ribbon, or one of the other ring.
pub proof fn ribbon_is_drawn_in_every_row(
  dance: Dance,
  dancer: Dancer,
  room: Size,
  rows: Size,
  texture: Texture,
  scale: Scale,
  column: Size,
  half_row: Size,
) {
  require dancer.number < dance.pairs, room >= 2 * dance.pairs

  spec window = Window.new(dance, room, rows, texture, scale)
  spec there = places.bearing(dance, dancer, min(window.depth(half_row), dance.now))

  require column == window.column(there)

  claim column < window.columns
  claim if window.strand(dance, column, half_row) returns shown {
    shown is some(strand) and (strand.dancer == dancer or strand.dancer.ring != dancer.ring)
  }

  spec per_pair = room / dance.pairs
  one_pair_is_like_all(there, column, per_pair, dance.pairs)
  within_half_a_column(there, per_pair)
  if min(window.depth(half_row), window.deepest(dance)) returns depth {
    if window.bearing(column) returns at { cloth.ribbon_shows_all_across(dance, dancer, depth, at) }
  }
}
