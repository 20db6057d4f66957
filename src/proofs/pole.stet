// Why a cell is never so coarse that it misses a crossing or a ribbon. A cell shows one point of
// the cloth, and these lemmas limit how far that's from where the dancers were.
part of pole

spec fn column_middle(column: Int, per_pair: Int) -> Int {
  if per_pair <= 0 { 0 } else { (2 * column + 1) * place / per_pair }
}

// Every pair has the same number of columns, so the number of pairs cancels out.
proof fn one_pair_is_like_all(there: Int, column: Int, per_pair: Int, pairs: Int) {
  require there >= 0, column >= 0, per_pair >= 2, pairs >= 1

  claim there * (per_pair * pairs) / (pairs * spacing) == there * per_pair / spacing
  claim (2 * column + 1) * (pairs * spacing) / (2 * (per_pair * pairs))
    == column_middle(column, per_pair)
  claim pairs * spacing / (2 * (per_pair * pairs)) == place / per_pair
  claim if there < pairs * spacing { there * per_pair / spacing < per_pair * pairs }
}

// A dancer who's standing is at the middle of a place, which is closer to the middle of a column.
proof fn column_is_close(there: Int, per_pair: Int) {
  require there >= 0, per_pair >= 2

  spec off = (column_middle(there * per_pair / spacing, per_pair) - there).abs()
  claim off <= if per_pair >= 5 { 10 } else { 24 }
  claim if there % place == place / 2 {
    off <= if per_pair >= 5 { 6 } else { 12 }
  }
}

proof fn within_half_a_column(there: Int, per_pair: Int) {
  require there >= 0, per_pair >= 2

  spec off = (column_middle(there * per_pair / spacing, per_pair) - there).abs()
  claim if per_pair == 2 { off <= 24 } else { off <= 16 }
}

proof fn half_row_is_close(met: Int, beat_height: Int, half_row: Int) {
  spec met_in = met * beat_height / ticks_per_beat

  require met >= 0, met % ticks_per_beat == half_beat, beat_height >= 1
  require half_row == met_in or (beat_height >= 2 and half_row == met_in - met_in % 2)

  spec off = ((2 * half_row + 1) * ticks_per_beat / (2 * beat_height) - met).abs()
  claim off <= if beat_height <= 2 { 12 } else { 16 }
}

proof fn met_at_a_standing_place(dance: Dance, a: Dancer, b: Dancer, met: Size) {
  require met <= dance.now, met % ticks_per_beat == half_beat, a.ring != b.ring
  require dance.beats[met / ticks_per_beat].figure.standing is not none
  require places.bearing(dance, a, met) == places.bearing(dance, b, met)

  claim places.bearing(dance, a, met) % place == place / 2
}

// Within the beat of a pass, a ribbon drifts by 1 in each tick, or by up to 2 if a ring stands.
proof fn lies_near_the_meeting(dance: Dance, dancer: Dancer, met: Size, depth: Size, at: Int) {
  require met <= dance.now, met % ticks_per_beat == half_beat, (depth - met).abs() <= 16

  spec speed = if dance.beats[met / ticks_per_beat].figure.standing is none { 1 } else { 2 }

  require (at - places.bearing(dance, dancer, met)).abs() + (depth - met).abs() * speed
    < cloth.woven_half_width

  claim cloth.lies_over(dance, dancer, met, depth, at)
}
