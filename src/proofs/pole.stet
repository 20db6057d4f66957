// What's proved of the ribbon that each of the pole's cells is given.
part of pole

// What would be drawn beyond one edge of the screen's pole is what's drawn at the other.
pub proof fn drawn_edges_join(
  dance: Dance,
  room: Size,
  rows: Size,
  texture: Texture,
  scale: Scale,
  column: Size,
  a_lap_on: Size,
  half_row: Size,
) {
  spec window = Window.new(dance, room, rows, texture, scale)

  require window.columns > 0, a_lap_on == column + window.columns

  claim if window.strand(dance, a_lap_on, half_row) returns beyond {
    if window.strand(dance, column, half_row) returns within { beyond == within }
  }

  if min(window.depth(half_row), window.deepest(dance)) returns depth {
    if window.bearing(column) returns at {
      if window.bearing(a_lap_on) returns further { cloth.edges_join(dance, depth, at, further) }
    }
  }
}

// **Outside is on top, on the screen.** If there's a column for each ribbon, the cell in which two
// dancers met shows the ribbon of the one who was farther from the pole. That holds at any size, in
// satin and in threads, in either view and however far the pole has scrolled.
pub proof fn outside_is_drawn_on_top(
  dance: Dance,
  outer: Dancer,
  inner: Dancer,
  met: Size,
  room: Size,
  rows: Size,
  texture: Texture,
  scale: Scale,
  column: Size,
  half_row: Size,
) {
  require met <= dance.now, outer.number < dance.pairs, inner.number < dance.pairs
  require places.bearing(dance, outer, met) == places.bearing(dance, inner, met)
  require places.reach(dance, outer, met) > places.reach(dance, inner, met)
  require room >= 2 * dance.pairs

  spec window = Window.new(dance, room, rows, texture, scale)
  spec met_in = met * window.beat_height / ticks_per_beat - window.top

  require column == window.column(places.bearing(dance, outer, met))

  // Satin draws that half of the cell, and threads draw the upper half.
  require half_row == met_in or (texture is :threads and half_row == met_in - met_in % 2)
  require met_in >= 0

  claim column < window.columns
  claim if window.strand(dance, column, half_row) returns shown { shown?.dancer == some(outer) }

  spec per_pair = room / dance.pairs
  spec beat = met / ticks_per_beat
  spec there = places.bearing(dance, outer, met)
  places.how_dancers_meet(dance, outer, inner, met)
  prove window.beat_height <= 2 or per_pair >= 5
  prove window.columns == per_pair * dance.pairs and window.circumference == dance.pairs * spacing

  // In threads, no two beats' crossings share a row.
  prove texture is :satin or (window.beat_height >= 2 and window.top % 2 == 0)
  one_pair_is_like_all(there, column, per_pair, dance.pairs)
  column_is_close(there, per_pair)
  half_row_is_close(met, window.beat_height, window.top + half_row)
  if dance.beats[beat].figure.standing is not none {
    met_at_a_standing_place(dance, outer, inner, met)
  }

  if window.depth(half_row) returns depth {
    if window.bearing(column) returns at {
      // The cell's point is so close to the meeting that neither ribbon can have drifted off it.
      spec speed = if dance.beats[beat].figure.standing is none { 1 } else { 2 }
      prove (at - there).abs() + (depth - met).abs() * speed < cloth.woven_half_width
      lies_near_the_meeting(dance, outer, met, depth, at)

      // The inner one lies there too, so this is a point of the crossing.
      lies_near_the_meeting(dance, inner, met, depth, at)
      cloth.outside_is_on_top_all_across(dance, outer, inner, met, depth, at)
      prove if window.deepest(dance) returns deepest { depth <= deepest }
    }
  }
}

// **No ribbon breaks, on the screen.** If there's a column for each ribbon, none falls between two
// columns. In every half-row, woven or loose, the column that a dancer's path goes through shows
// their ribbon, or one of the other ring.
pub proof fn ribbon_is_drawn_in_every_row(
  dance: Dance,
  dancer: Dancer,
  room: Size,
  rows: Size,
  texture: Texture,
  scale: Scale,
  column: Size,
  half_row: Size,
) {
  require dancer.number < dance.pairs, room >= 2 * dance.pairs

  spec window = Window.new(dance, room, rows, texture, scale)
  spec there = places.bearing(dance, dancer, min(window.depth(half_row), dance.now))

  require column == window.column(there)

  claim column < window.columns
  claim if window.strand(dance, column, half_row) returns shown {
    shown is some(strand) and (strand.dancer == dancer or strand.dancer.ring != dancer.ring)
  }

  spec per_pair = room / dance.pairs
  one_pair_is_like_all(there, column, per_pair, dance.pairs)
  within_half_a_column(there, per_pair)
  if min(window.depth(half_row), window.deepest(dance)) returns depth {
    if window.bearing(column) returns at { cloth.ribbon_shows_all_across(dance, dancer, depth, at) }
  }
}

// Why a cell is never so coarse that it misses a crossing or a ribbon. A cell shows one point of
// the cloth, and these lemmas limit how far that's from where the dancers were.

spec fn column_middle(column: Int, per_pair: Int) -> Int {
  if per_pair <= 0 { 0 } else { (2 * column + 1) * place / per_pair }
}

// Every pair has the same number of columns, so the number of pairs cancels out.
proof fn one_pair_is_like_all(there: Int, column: Int, per_pair: Int, pairs: Int) {
  require there >= 0, column >= 0, per_pair >= 2, pairs >= 1

  claim there * (per_pair * pairs) / (pairs * spacing) == there * per_pair / spacing
  claim (2 * column + 1) * (pairs * spacing) / (2 * (per_pair * pairs))
    == column_middle(column, per_pair)
  claim pairs * spacing / (2 * (per_pair * pairs)) == place / per_pair
  claim if there < pairs * spacing { there * per_pair / spacing < per_pair * pairs }
}

// A dancer who's standing is at the middle of a place, which is closer to the middle of a column.
proof fn column_is_close(there: Int, per_pair: Int) {
  require there >= 0, per_pair >= 2

  spec off = (column_middle(there * per_pair / spacing, per_pair) - there).abs()
  claim off <= if per_pair >= 5 { 10 } else { 24 }
  claim if there % place == place / 2 {
    off <= if per_pair >= 5 { 6 } else { 12 }
  }
}

proof fn within_half_a_column(there: Int, per_pair: Int) {
  require there >= 0, per_pair >= 2

  spec off = (column_middle(there * per_pair / spacing, per_pair) - there).abs()
  claim if per_pair == 2 { off <= 24 } else { off <= 16 }
}

proof fn half_row_is_close(met: Int, beat_height: Int, half_row: Int) {
  spec met_in = met * beat_height / ticks_per_beat

  require met >= 0, met % ticks_per_beat == half_beat, beat_height >= 1
  require half_row == met_in or (beat_height >= 2 and half_row == met_in - met_in % 2)

  spec off = ((2 * half_row + 1) * ticks_per_beat / (2 * beat_height) - met).abs()
  claim off <= if beat_height <= 2 { 12 } else { 16 }
}

proof fn met_at_a_standing_place(dance: Dance, a: Dancer, b: Dancer, met: Size) {
  require met <= dance.now, met % ticks_per_beat == half_beat, a.ring != b.ring
  require dance.beats[met / ticks_per_beat].figure.standing is not none
  require places.bearing(dance, a, met) == places.bearing(dance, b, met)

  claim places.bearing(dance, a, met) % place == place / 2
}

// Within the beat of a pass, a ribbon drifts by 1 in each tick, or by up to 2 if a ring stands.
proof fn lies_near_the_meeting(dance: Dance, dancer: Dancer, met: Size, depth: Size, at: Int) {
  require met <= dance.now, met % ticks_per_beat == half_beat, (depth - met).abs() <= 16

  spec speed = if dance.beats[met / ticks_per_beat].figure.standing is none { 1 } else { 2 }

  require (at - places.bearing(dance, dancer, met)).abs() + (depth - met).abs() * speed
    < cloth.woven_half_width

  claim cloth.lies_over(dance, dancer, met, depth, at)
}
