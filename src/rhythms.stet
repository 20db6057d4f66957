// **A figure is what it's called.** These are proved from where the dancers are seen to be, for any
// beats of any dance, so they hold after a change of figure and after unwinding too.
import ./dance { Dance, ticks_per_beat }
import ./figures { Figure, Ring }
import ./laps
import ./places { Dancer, bearing, half_beat, reach, spacing }

// Returns the tick at which this beat's passes are made.
pub spec fn meeting(beat: Int) -> Int { beat * ticks_per_beat + half_beat }

// Returns whom a dancer passes in this beat, as `everyone_passes` shows.
pub spec fn partner(dance: Dance, dancer: Dancer, beat: Int) -> Dancer {
  match dancer.ring {
    :rose => Dancer { ring: :thorn, number: (dancer.number + beat).floor_mod(dance.pairs) }
    :thorn => Dancer { ring: :rose, number: (dancer.number - beat).floor_mod(dance.pairs) }
  }
}

// Returns whether a dancer was farther from the pole than the one they passed in this beat.
pub spec fn goes_over(dance: Dance, dancer: Dancer, beat: Int) -> Bool {
  tick = meeting(beat)
  0 <= tick <= dance.now
    and reach(dance, dancer, tick) > reach(dance, partner(dance, dancer, beat), tick)
}

// Returns whether this many passes have been made in a row, from `first` on, all in this figure.
spec fn is_run(dance: Dance, figure: Figure, first: Int, count: Int) -> Bool {
  0 <= first
    and meeting(first + count - 1) <= dance.now
    and first + count <= dance.beats.size
    and every beat in first..first + count { dance.beats[beat].figure == figure }
}

// In each beat, every dancer passes one of the other ring, and just one of the two goes over.
pub proof fn everyone_passes(dance: Dance, dancer: Dancer, beat: Size) {
  require meeting(beat) <= dance.now, dancer.number < dance.pairs

  claim bearing(dance, dancer, meeting(beat))
    == bearing(dance, partner(dance, dancer, beat), meeting(beat))
  claim goes_over(dance, dancer, beat) != goes_over(dance, partner(dance, dancer, beat), beat)

  spec other = partner(dance, dancer, beat)
  spec step = if dancer.ring is :rose { beat } else { -beat }
  spec leader = places.leader_bearing(dance, other.ring, meeting(beat))
  laps.counting_around(leader, dancer.number + step, dance.pairs, spacing)
  laps.moving_on(dancer.number + step, -step, dance.pairs)
  prove partner(dance, other, beat) == dancer
}

// Over and under take turns, whether both rings move or one stands.
pub proof fn over_one_under_one(dance: Dance, dancer: Dancer, figure: Figure, beat: Size) {
  require figure is :over_one | :roses_stand | :thorns_stand
  require is_run(dance, figure, beat, 2), dancer.number < dance.pairs

  claim goes_over(dance, dancer, beat + 1) != goes_over(dance, dancer, beat)
}

// Each pass is the opposite of the one two before it, which leaves only two over and two under.
pub proof fn over_two_under_two(dance: Dance, dancer: Dancer, beat: Size) {
  require is_run(dance, :over_two, beat, 3), dancer.number < dance.pairs

  claim goes_over(dance, dancer, beat + 2) != goes_over(dance, dancer, beat)
}

// Of any four passes in a row, a rose goes over in three and a thorn in one.
pub proof fn over_three_under_one(dance: Dance, dancer: Dancer, beat: Size) {
  require is_run(dance, :over_three, beat, 4), dancer.number < dance.pairs

  claim overs(dance, dancer, beat)
      + overs(dance, dancer, beat + 1)
      + overs(dance, dancer, beat + 2)
      + overs(dance, dancer, beat + 3)
    == if dancer.ring is :rose { 3 } else { 1 }
}

spec fn overs(dance: Dance, dancer: Dancer, beat: Int) -> Int {
  if goes_over(dance, dancer, beat) { 1 } else { 0 }
}

pub proof fn barbers_pole_keeps_roses_outside(dance: Dance, dancer: Dancer, beat: Size) {
  require is_run(dance, :barbers_pole, beat, 1), dancer.number < dance.pairs

  claim goes_over(dance, dancer, beat) == (dancer.ring is :rose)
}

// This holds for both rings, since a Dance only has the basket with an even number of pairs.
pub proof fn basket_goes_over_two_under_two(dance: Dance, dancer: Dancer, beat: Size) {
  require is_run(dance, :basket, beat, 3), dancer.number < dance.pairs

  claim goes_over(dance, dancer, beat + 2) != goes_over(dance, dancer, beat)

  passes_as_called(dance, dancer, beat)
  passes_as_called(dance, dancer, beat + 2)

  // In an even ring, the roses that a thorn meets are odd and even by turns, lap after lap.
  if dancer.ring is :thorn {
    laps.even_lap_keeps_parity(dancer.number - beat, dance.pairs)
    laps.even_lap_keeps_parity(dancer.number - beat - 2, dance.pairs)
  }
}

// The second of a couple passes the same dancer as the first did, a beat later, on the same side.
pub proof fn basket_couples_take_one_path(dance: Dance, first: Dancer, second: Dancer, beat: Size) {
  require is_run(dance, :basket, beat, 2), first.number < dance.pairs, second.number < dance.pairs
  require is_couple(first, second)

  claim partner(dance, second, beat + 1) == partner(dance, first, beat)
  claim goes_over(dance, second, beat + 1) == goes_over(dance, first, beat)

  // Both passes come down to the figure's rule for one rose, which keeps the search short.
  passes_as_called(dance, first, beat)
  passes_as_called(dance, second, beat + 1)
  if first.ring is :thorn { laps.even_lap_keeps_parity(first.number - beat, dance.pairs) }
}

// Dancers 0 and 1 of a ring are a couple, and so on. The first is the one who's ahead.
spec fn is_couple(first: Dancer, second: Dancer) -> Bool {
  first.ring == second.ring
    and first.number / 2 == second.number / 2
    and first.number - second.number == if first.ring is :rose { 1 } else { -1 }
}

// A ring that stands doesn't go around the pole at all. It's in the middle lane throughout, unless
// it was moving in the beat before, and then it steps straight there in the first half of this one.
pub proof fn standing_ring_keeps_still(dance: Dance, dancer: Dancer, beat: Size, tick: Size) {
  require beat * ticks_per_beat <= tick < (beat + 1) * ticks_per_beat, tick < dance.now
  require stands(dance, dancer.ring, beat)

  claim bearing(dance, dancer, tick + 1) == bearing(dance, dancer, tick)
  claim reach(dance, dancer, tick + 1).abs() <= reach(dance, dancer, tick).abs()
  claim if beat == 0 or stands(dance, dancer.ring, beat - 1) or tick >= meeting(beat) {
    reach(dance, dancer, tick) == 0
  }
}

// Every other dancer keeps going around.
pub proof fn the_rest_keep_moving(dance: Dance, dancer: Dancer, tick: Size) {
  require tick < dance.now, not stands(dance, dancer.ring, tick / ticks_per_beat)

  claim bearing(dance, dancer, tick + 1) != bearing(dance, dancer, tick)

  places.nobody_jumps(dance, dancer, tick)
}

spec fn stands(dance: Dance, ring: Ring, beat: Int) -> Bool {
  dance.beats.get(beat)?.figure
    == some(if ring is :rose { Figure.roses_stand } else { :thorns_stand })
}

proof fn passes_as_called(dance: Dance, dancer: Dancer, beat: Size) {
  require meeting(beat) <= dance.now, dancer.number < dance.pairs

  spec rose = if dancer.ring is :rose { dancer } else { partner(dance, dancer, beat) }
  claim goes_over(dance, dancer, beat)
    == (dance.beats[beat].figure.outside(beat, rose.number) == dancer.ring)

  laps.moving_on(dancer.number + beat, -beat, dance.pairs)
}
