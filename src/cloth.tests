import ./dance { danced }
import ./figures { Figure }

type FewPairs = Size where 1 <= it <= 5
type FewFigures = List<Figure> where it.size <= 8

// Returns the signed bearing from `from` to `to`, the short way around the pole.
fn around(dance: Dance, from: Int, to: Int) -> Int {
  lap = circumference(dance)
  (to - from + lap / 2).floor_mod(lap) - lap / 2
}

// A slow model that only watches the dancers. It follows two whose ribbons overlap to the moment at
// which they met, and returns the one who was outside, or none if that's not in the dance.
fn watched_outer(dance: Dance, rose: Dancer, thorn: Dancer, depth: Size, gap: Int) -> Dancer? {
  // `gap` is the bearing from the rose to the thorn, which only ever shrinks.
  step = if gap > 0 { 1 } else { -1 }
  var tick: Int = depth
  while 0 <= tick <= dance.now {
    if bearing(dance, rose, tick) == bearing(dance, thorn, tick) {
      return if reach(dance, rose, tick) > reach(dance, thorn, tick) { rose } else { thorn }
    }

    tick += step
  }

  none
}

test "every woven point shows the ribbon that a watcher of the dancers would put there" (
  pairs: FewPairs,
  figures: FewFigures,
) {
  dance = danced(pairs, figures)
  for depth in 0..=dance.now by 7 {
    for at in 0..circumference(dance) by 11 {
      covering = places.dancers(dance)
        .map(dancer => (dancer, around(dance, bearing(dance, dancer, depth), at)))
        .filter(((_, across)) => -woven_half_width <= across < woven_half_width)
        .sorted_by(((dancer, _)) => dancer.ring is :thorn)
      shown = strand_at(dance, depth, at)?.dancer
      match covering {
        [] => { expect shown is none }
        [(only, _)] => { expect shown == some(only) }
        [(rose, from_rose), (thorn, from_thorn)] => {
          nearer = if from_rose.abs() <= from_thorn.abs() { rose } else { thorn }
          outer = watched_outer(dance, rose, thorn, depth, from_rose - from_thorn)
          expect shown == some(outer else nearer)
        }
        else => panic("ribbons of one ring overlap")
      }
    }
  }
}

test "dancing on leaves the cloth as it was, above the last two beats" (
  pairs: FewPairs,
  first: FewFigures,
  later: FewFigures,
) {
  before = danced(pairs, first)
  after = danced(pairs, first + later)
  for depth in 0..max(before.now - 2 * ticks_per_beat, 0) by 7 {
    for at in 0..circumference(before) by 11 {
      expect strand_at(after, depth, at) == strand_at(before, depth, at)
    }
  }
}

test "below the weaving, each ribbon hangs down to its own dancer" {
  dance = danced(each(3, 4), [:over_one, :roses_stand, :basket])
  for dancer in places.dancers(dance) {
    at = bearing(dance, dancer, dance.now)
    expect strand_at(dance, dance.now + 500, at) == Strand { dancer, across: 0, dip: 0 }
    expect strand_at(dance, dance.now + 500, at + place / 2) is none
  }
}
