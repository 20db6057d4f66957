// Where each dancer was at each moment of a dance. Both the view from above and the cloth are
// worked out from these functions, so they can't disagree.
//
// A dancer's *bearing* is how far counterclockwise they are around the pole, and their *reach* is
// how far outside the middle lane they are.
import ./dance { Dance, ticks_per_beat }
import ./figures { Ring }
import ./laps

// Dancers pass each other this far into a beat.
pub const half_beat = ticks_per_beat / 2

// The bearing from a dancer to their neighbor between beats, when all are evenly spread. It's
// chosen so that a ring's stride is also the bearing that it gains in a tick.
pub const place = ticks_per_beat

// The bearing from a dancer to the next one of the same ring.
pub const spacing = 2 * place

// The reach of the outside lane. The inside lane's is its negative.
pub const full_reach = half_beat

// The dancers of each ring are numbered from 0, counterclockwise.
pub data Dancer { ring: Ring, number: Size }

// Returns the dancers in the order in which they stand before a dance.
pub fn dancers(dance: Dance) -> List<Dancer> {
  List.filled_by(2 * dance.pairs, index => dancer_at(index))
}

// Returns the dancers from the inside lane out, which is the order to draw them in.
pub fn inside_first(dance: Dance) -> List<Dancer> {
  dancers(dance).sorted_by(dancer => reach(dance, dancer, dance.now))
}

pub fn dancer_at(index: Size) -> Dancer {
  Dancer { ring: if index % 2 == 0 { :rose } else { :thorn }, number: index / 2 }
}

// Returns whether this dancer's ring stands in the latest beat.
pub fn is_standing(dance: Dance, dancer: Dancer) -> Bool {
  beat = dance.beats.last() else return false
  beat.figure.standing == some(dancer.ring)
}

pub fn circumference(dance: Dance) -> Int { dance.pairs * spacing }

// Returns the bearing of a ring's first dancer, which goes on counting past a whole lap.
pub fn leader_bearing(dance: Dance, ring: Ring, tick: Size) -> Int {
  require tick <= dance.now

  travel = rose_travel(dance, tick)
  match ring {
    :rose => place / 2 + travel
    // The rings close on each other by two places in every beat.
    :thorn => place / 2 + place - (2 * tick - travel)
  }
}

fn rose_travel(dance: Dance, tick: Size) -> Int {
  require tick <= dance.now

  if tick == 0 { return 0 }
  index = (tick - 1) / ticks_per_beat
  beat = dance.beats[index]
  beat.rose_start * place + beat.figure.stride(:rose) * (tick - index * ticks_per_beat)
}

pub fn bearing(dance: Dance, dancer: Dancer, tick: Size) -> Int {
  require tick <= dance.now

  (leader_bearing(dance, dancer.ring, tick) + dancer.number * spacing).floor_mod(
    circumference(dance)
  )
}

// Returns the lane in which a dancer makes this beat's pass: 1 for the outside and -1 for the
// inside. A dancer who's standing keeps to the middle, and lets the other go around.
pub fn lane(dance: Dance, dancer: Dancer, beat: Size) -> Int {
  require beat < dance.beats.size

  figure = dance.beats[beat].figure
  if figure.standing == some(dancer.ring) { return 0 }
  passing_rose = match dancer.ring {
    :rose => dancer.number
    :thorn => (dancer.number - beat).floor_mod(dance.pairs)
  }

  if figure.outside(beat, passing_rose) == dancer.ring { 1 } else { -1 }
}

// A dancer changes lanes in the first half of a beat, and so is in the new one in time to pass.
pub fn reach(dance: Dance, dancer: Dancer, tick: Size) -> Int {
  require tick <= dance.now

  if tick == 0 { return 0 }
  beat = (tick - 1) / ticks_per_beat
  from = if beat == 0 { 0 } else { lane(dance, dancer, beat - 1) }
  progress = min(tick - beat * ticks_per_beat, half_beat)
  from * (half_beat - progress) + lane(dance, dancer, beat) * progress
}

// **Nobody collides.** Two dancers at the same bearing are at least a lane apart.
pub proof fn nobody_collides(dance: Dance, a: Dancer, b: Dancer, tick: Size) {
  require tick <= dance.now, a != b, a.number < dance.pairs, b.number < dance.pairs

  claim if bearing(dance, a, tick) == bearing(dance, b, tick) {
    (reach(dance, a, tick) - reach(dance, b, tick)).abs() >= full_reach
  }

  if bearing(dance, a, tick) == bearing(dance, b, tick) { how_dancers_meet(dance, a, b, tick) }
}

// Dancers only meet those of the other ring, halfway through a beat, and the two are then as many
// apart in number as there have been beats.
pub proof fn how_dancers_meet(dance: Dance, a: Dancer, b: Dancer, tick: Size) {
  require tick <= dance.now, a != b, a.number < dance.pairs, b.number < dance.pairs
  require bearing(dance, a, tick) == bearing(dance, b, tick)

  claim a.ring != b.ring and tick % ticks_per_beat == half_beat
  claim if a.ring is :rose {
    (b.number - tick / ticks_per_beat).floor_mod(dance.pairs) == a.number
  }

  claim if b.ring is :rose {
    (a.number - tick / ticks_per_beat).floor_mod(dance.pairs) == b.number
  }

  spec at_a = leader_bearing(dance, a.ring, tick) + a.number * spacing
  spec at_b = leader_bearing(dance, b.ring, tick) + b.number * spacing
  spec ahead = at_a.floor_div(circumference(dance)) - at_b.floor_div(circumference(dance))
  laps.same_point_is_whole_laps_apart(at_a, at_b, circumference(dance))
  laps.whole_laps_are_ignored(a.number, -ahead, dance.pairs)
  laps.whole_laps_are_ignored(b.number, ahead, dance.pairs)
}

// **Nobody jumps.** In a tick, a dancer moves at most 2 in or out, and goes around the pole just as
// the beat's figure says.
pub proof fn nobody_jumps(dance: Dance, dancer: Dancer, tick: Size) {
  require tick < dance.now

  claim (reach(dance, dancer, tick + 1) - reach(dance, dancer, tick)).abs() <= 2
  claim bearing(dance, dancer, tick + 1)
    == (bearing(dance, dancer, tick) + velocity(dance, dancer.ring, tick)).floor_mod(
      circumference(dance)
    )

  spec speed = velocity(dance, dancer.ring, tick)
  spec leader = leader_bearing(dance, dancer.ring, tick)
  prove leader_bearing(dance, dancer.ring, tick + 1) == leader + speed
  laps.moving_on(leader + dancer.number * spacing, speed, circumference(dance))
}

spec fn velocity(dance: Dance, ring: Ring, tick: Int) -> Int {
  beat = dance.beats.get(tick / ticks_per_beat) else return 0
  speed = match beat.figure.standing {
    none => 1
    some(standing) => if standing == ring { 0 } else { 2 }
  }

  if ring is :rose { speed } else { -speed }
}
