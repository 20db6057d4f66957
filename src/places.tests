import ./dance { danced }
import ./figures { Figure }

// Watches the dancers at one tick, and returns each two who are passing, the outside one first.
pub fn passes_at(dance: Dance, tick: Size) -> List<(Dancer, Dancer)> {
  everyone = dancers(dance)
  var passes = List<(Dancer, Dancer)>()
  for outer in everyone {
    for inner in everyone {
      if bearing(dance, outer, tick) == bearing(dance, inner, tick)
          and reach(dance, outer, tick) > reach(dance, inner, tick) {
        passes.push((outer, inner))
      }
    }
  }

  passes
}

// Watches the dancers, and returns this one's passes, with O for outside and u for inside.
pub fn watched_passes(dance: Dance, dancer: Dancer) -> Text {
  var passes = ""
  for tick in 0..=dance.now {
    for other in dancers(dance) {
      if other != dancer and bearing(dance, other, tick) == bearing(dance, dancer, tick) {
        passes.add(if reach(dance, dancer, tick) > reach(dance, other, tick) { "O" } else { "u" })
      }
    }
  }

  passes
}

pub table expected_passes(figure: Figure, ring: Ring) -> Str {
  :over_one or :roses_stand or :thorns_stand | :rose  => "OuOuOuOu"
  :over_one or :roses_stand or :thorns_stand | :thorn => "uOuOuOuO"
  :over_two or :basket                       | :rose  => "OOuuOOuu"
  :over_two or :basket                       | :thorn => "uuOOuuOO"
  :over_three                                | :rose  => "OOOuOOOu"
  :over_three                                | :thorn => "uuuOuuuO"
  :barbers_pole                              | :rose  => "OOOOOOOO"
  :barbers_pole                              | :thorn => "uuuuuuuu"
}

test "every dancer is seen to pass as the figure says, with an odd or even number of pairs" {
  figure = each(Figure.all.filter(figure => figure != :basket))
  dance = danced(each(1, 2, 3, 6), List.filled(8, figure))
  for dancer in dancers(dance) {
    expect watched_passes(dance, dancer) == expected_passes(figure, dancer.ring)
  }
}

test "in the basket, a couple of thorns goes over and under the same roses" {
  dance = danced(4, List.filled(8, Figure.basket))
  expect watched_passes(dance, Dancer { ring: :thorn, number: 0 }) == "uOOuuOOu"
  expect watched_passes(dance, Dancer { ring: :thorn, number: 1 }) == "uuOOuuOO"
}

test "a ring that stands stays where it is, while the other laps it" {
  (figure, ring) = each((Figure.roses_stand, Ring.rose), (Figure.thorns_stand, Ring.thorn))
  dance = danced(3, List.filled(3, figure))
  for dancer in dancers(dance) {
    start = bearing(dance, dancer, 0)
    expect bearing(dance, dancer, dance.now) == start
    for tick in 1..dance.now {
      is_at_home = bearing(dance, dancer, tick) == start and reach(dance, dancer, tick) == 0
      expect is_at_home == (dancer.ring == ring)
    }
  }
}

test "the rings start evenly spread, and set off in opposite directions" {
  dance = danced(2, [:over_one])
  expect dancers(dance).map(dancer => bearing(dance, dancer, 0)) == [24, 72, 120, 168]
  expect dancers(dance).map(dancer => bearing(dance, dancer, 10)) == [34, 62, 130, 158]
}
