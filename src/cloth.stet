// The pole's surface, unrolled. A point on it has a bearing and a *depth*, which is the tick at
// which the weaving reached it. So each ribbon traces its dancer's path, and below `dance.now`
// hangs loose.
import ./dance { Dance, ticks_per_beat }
import ./figures { Ring }
import ./laps
import ./places { Dancer, bearing, circumference, place, reach, spacing }
import ./rhythms { goes_over, meeting, partner }

// Woven ribbons lie flat and nearly touch. Loose ones twist, and look narrower.
pub const woven_half_width = 39
const loose_half_width = 18

// What shows at a point. `across` is the bearing from the ribbon's center line to the point. `dip`
// rises from 0 to `place` as the ribbon gets closer to diving under another.
pub data Strand { dancer: Dancer, across: Int, dip: Int }

// One ring's closest ribbon to a point. `count` is its dancer's number, but goes on counting past a
// whole lap, so nothing here has to know where the edges of the cloth are.
data Closest { ring: Ring, count: Int, across: Int }

fn closest(dance: Dance, ring: Ring, tick: Size, at: Int) -> Closest {
  require tick <= dance.now

  from_leader = at - places.leader_bearing(dance, ring, tick)
  count = (from_leader + place).floor_div(spacing)
  Closest { ring, count, across: from_leader - count * spacing }
}

fn Closest.dancer(self, dance: Dance) -> Dancer {
  Dancer { ring: @ring, number: @count.floor_mod(dance.pairs) }
}

// Returns whether `ribbon`'s dancer passed outside `other`'s, or none if they haven't come to that
// pass. The first rose meets the first thorn on beat 0, the second thorn on beat 1, and so on.
fn passed_outside(dance: Dance, ribbon: Closest, other: Closest) -> Bool? {
  beat = if ribbon.ring is :rose { other.count - ribbon.count } else { ribbon.count - other.count }
  if not (0 <= beat < dance.beats.size) { return none }
  places.lane(dance, ribbon.dancer(dance), beat) > places.lane(dance, other.dancer(dance), beat)
}

pub fn half_width_at(dance: Dance, depth: Size) -> Int {
  max(woven_half_width - max(depth - dance.now, 0), loose_half_width)
}

// Returns the depth at which the loose ribbons have narrowed to this half-width, or as near to it
// as they ever are.
pub fn depth_of_half_width(dance: Dance, half_width: Int) -> Size {
  dance.now + max(woven_half_width - half_width, 1)
}

// Returns the outermost ribbon at a point, or none where the bare pole shows.
pub fn strand_at(dance: Dance, depth: Size, at: Int) -> Strand? {
  tick = min(depth, dance.now)
  half_width = half_width_at(dance, depth)
  rose = closest(dance, :rose, tick, at)
  thorn = closest(dance, :thorn, tick, at)
  has_rose = -half_width <= rose.across < half_width
  has_thorn = -half_width <= thorn.across < half_width
  if not has_rose and not has_thorn { return none }

  // Ribbons that touch but haven't crossed lie side by side.
  shows_rose = if has_rose and has_thorn {
    passed_outside(dance, rose, thorn) else (rose.across.abs() <= thorn.across.abs())
  } else {
    has_rose
  }

  (ribbon, other) = if shows_rose { (rose, thorn) } else { (thorn, rose) }
  Strand {
    dancer: ribbon.dancer(dance),
    across: ribbon.across,
    dip: if depth > tick { 0 } else { dip(dance, ribbon, other) },
  }
}

fn dip(dance: Dance, ribbon: Closest, other: Closest) -> Int {
  if passed_outside(dance, ribbon, other) == some(false) { return place }
  next = Closest { ..other, count: other.count + other.across.sign() }
  if passed_outside(dance, ribbon, next) == some(false) { other.across.abs() } else { 0 }
}

// **Outside is on top.** Where and when two dancers met, the cloth shows the ribbon of the one who
// was farther from the pole.
pub proof fn outside_is_on_top(dance: Dance, outer: Dancer, inner: Dancer, tick: Size) {
  require tick <= dance.now, outer.number < dance.pairs, inner.number < dance.pairs
  require bearing(dance, outer, tick) == bearing(dance, inner, tick)
  require reach(dance, outer, tick) > reach(dance, inner, tick)

  claim strand_at(dance, tick, bearing(dance, outer, tick))?.dancer == some(outer)

  places.how_dancers_meet(dance, outer, inner, tick)
  closest_is_own(dance, outer, tick)
  closest_is_own(dance, inner, tick)
}

// That holds all across the crossing, wherever those two ribbons both lie.
pub proof fn outside_is_on_top_all_across(
  dance: Dance,
  outer: Dancer,
  inner: Dancer,
  met: Size,
  depth: Size,
  at: Int,
) {
  require met <= dance.now, outer.number < dance.pairs, inner.number < dance.pairs
  require bearing(dance, outer, met) == bearing(dance, inner, met)
  require reach(dance, outer, met) > reach(dance, inner, met)
  require lies_over(dance, outer, met, depth, at), lies_over(dance, inner, met, depth, at)

  claim strand_at(dance, depth, at)?.dancer == some(outer)

  outside_is_on_top(dance, outer, inner, met)
  places.how_dancers_meet(dance, outer, inner, met)
  closest_is_own(dance, outer, met)
  closest_is_own(dance, inner, met)
  spec tick = min(depth, dance.now)
  spec there = bearing(dance, outer, met)
  prove closest(dance, outer.ring, tick, at).count == closest(dance, outer.ring, met, there).count
  prove closest(dance, inner.ring, tick, at).count == closest(dance, inner.ring, met, there).count
}

// Follows a dancer's ribbon up or down to `depth` from where they were at `from`, and returns
// whether it lies over the bearing `at` there.
pub spec fn lies_over(dance: Dance, dancer: Dancer, from: Size, depth: Size, at: Int) -> Bool {
  if from > dance.now { return false }
  moved = places.leader_bearing(dance, dancer.ring, min(depth, dance.now))
    - places.leader_bearing(dance, dancer.ring, from)
  (at - bearing(dance, dancer, from) - moved).abs() < half_width_at(dance, depth)
}

// **No ribbon breaks.** All along a dancer's path, the cloth shows the middle of their ribbon,
// unless one from the other ring lies over it.
pub proof fn ribbon_follows_dancer(dance: Dance, dancer: Dancer, tick: Size) {
  require tick <= dance.now, dancer.number < dance.pairs

  claim strand_at(dance, tick, bearing(dance, dancer, tick)) is some(strand)
    and (strand.dancer.ring != dancer.ring or (strand.dancer == dancer and strand.across == 0))

  closest_is_own(dance, dancer, tick)
}

// That holds across the ribbon's whole width, and where it hangs loose.
pub proof fn ribbon_shows_all_across(dance: Dance, dancer: Dancer, depth: Size, at: Int) {
  spec tick = min(depth, dance.now)

  require dancer.number < dance.pairs
  require (at - bearing(dance, dancer, tick)).abs() < half_width_at(dance, depth)

  claim strand_at(dance, depth, at) is some(strand)
    and (strand.dancer == dancer or strand.dancer.ring != dancer.ring)

  closest_is_own(dance, dancer, tick)
  spec there = bearing(dance, dancer, tick)
  prove closest(dance, dancer.ring, tick, at).count
    == closest(dance, dancer.ring, tick, there).count
}

// A ribbon is only ever hidden by that of the dancer who's passing outside it, and it comes out
// again between any two crossings.
pub proof fn ribbon_is_only_hidden_at_a_crossing(dance: Dance, dancer: Dancer, tick: Size) {
  require tick <= dance.now, dancer.number < dance.pairs

  spec beat = tick / ticks_per_beat
  spec other = partner(dance, dancer, beat)
  spec shown = strand_at(dance, tick, bearing(dance, dancer, tick))?.dancer

  claim shown == some(dancer) or shown == some(other)
  claim if (tick - meeting(beat)).abs() >= 20 { shown == some(dancer) }
  claim if meeting(beat) <= dance.now and goes_over(dance, dancer, beat) { shown == some(dancer) }

  // That holds for a pass that's still to come, too.
  claim if shown != some(dancer) {
    beat < dance.beats.size and places.lane(dance, other, beat) > places.lane(dance, dancer, beat)
  }

  closest_is_own(dance, dancer, tick)
  closest_other_is_partner(dance, dancer, tick)
  laps.moving_on(dancer.number + beat, -beat, dance.pairs)
}

// **What's woven stays woven.** However the dance goes on, the same ribbon stays on top wherever
// two dancers have met, and above the last two beats no point of the cloth changes at all.
pub proof fn woven_cloth_stays(earlier: Dance, later: Dance, depth: Size, at: Int) {
  require later.continues(earlier), depth <= earlier.now

  claim if depth % ticks_per_beat == places.half_beat {
    strand_at(later, depth, at)?.dancer == strand_at(earlier, depth, at)?.dancer
  }

  claim if depth + 2 * ticks_per_beat <= earlier.now {
    strand_at(later, depth, at) == strand_at(earlier, depth, at)
  }

  prove closest(later, :rose, depth, at) == closest(earlier, :rose, depth, at)
  prove closest(later, :thorn, depth, at) == closest(earlier, :thorn, depth, at)
}

// The cloth has no seam: what would come next beyond one edge is what lies at the other.
pub proof fn edges_join(dance: Dance, depth: Size, at: Int, a_lap_on: Int) {
  require a_lap_on == at + dance.pairs * spacing

  claim strand_at(dance, depth, a_lap_on) == strand_at(dance, depth, at)

  // A lap on, every count is greater by `pairs`, and so names the same dancer and the same pass.
  spec tick = min(depth, dance.now)
  closest_a_lap_on(dance, :rose, tick, at, a_lap_on)
  closest_a_lap_on(dance, :thorn, tick, at, a_lap_on)
  laps.neighbors_a_lap_on(closest_count(dance, :rose, tick, at), dance.pairs)
  laps.neighbors_a_lap_on(closest_count(dance, :thorn, tick, at), dance.pairs)
}

spec fn closest_count(dance: Dance, ring: Ring, tick: Size, at: Int) -> Int {
  if tick > dance.now { return 0 }
  (at - places.leader_bearing(dance, ring, tick) + place).floor_div(spacing)
}

proof fn closest_is_own(dance: Dance, dancer: Dancer, tick: Size) {
  require tick <= dance.now, dancer.number < dance.pairs

  claim closest(dance, dancer.ring, tick, bearing(dance, dancer, tick)).across == 0
  claim closest(dance, dancer.ring, tick, bearing(dance, dancer, tick)).dancer(dance) == dancer
}

proof fn closest_other_is_partner(dance: Dance, dancer: Dancer, tick: Size) {
  require tick <= dance.now, dancer.number < dance.pairs

  spec beat = tick / ticks_per_beat
  spec step = if dancer.ring is :rose { beat } else { -beat }
  spec other = partner(dance, dancer, beat)
  claim if bearing(dance, dancer, tick) returns at {
    own = closest(dance, dancer.ring, tick, at)
    near = closest(dance, other.ring, tick, at)
    near.across.abs() == 2 * (tick - meeting(beat)).abs()
      and (tick % ticks_per_beat == 0
        or (near.count == own.count + step and near.dancer(dance) == other))
  }

  closest_is_own(dance, dancer, tick)
  laps.moving_on(
    closest_count(dance, dancer.ring, tick, bearing(dance, dancer, tick)),
    step,
    dance.pairs,
  )
}

proof fn closest_a_lap_on(dance: Dance, ring: Ring, tick: Size, at: Int, a_lap_on: Int) {
  require tick <= dance.now, a_lap_on == at + dance.pairs * spacing

  claim closest(dance, ring, tick, a_lap_on).count
    == closest(dance, ring, tick, at).count + dance.pairs
  claim closest(dance, ring, tick, a_lap_on).across == closest(dance, ring, tick, at).across
}
