// Dances one tick of the figure, or of over two if the figure doesn't suit this many pairs.
pub fn dance_a_tick(edit dance: Dance, figure: Figure) {
  dance.step_forward(if figure.suits(dance.pairs) { figure } else { :over_two })
}

// Returns a dance of one whole beat for each of these figures.
pub fn danced(pairs: Pairs, figures: [Figure]) -> Dance {
  var dance = Dance.new(pairs)
  for figure in figures {
    for _ in 0..ticks_per_beat { dance_a_tick(edit dance, figure) }
  }

  dance
}

// Returns a figure for each beat of a dance in which every figure is followed by every figure.
pub fn every_change() -> List<Figure> {
  Figure.all.flat_map(first => Figure.all.flat_map(second => [first, second]))
}

test "a call in the middle of a beat waits for the next one" {
  var dance = Dance.new(3)
  dance.step_forward(:over_one)
  for _ in 0..ticks_per_beat { dance.step_forward(:over_two) }
  expect dance.beats.map(beat => beat.figure) == [:over_one, :over_two]
}

test "dancing backward goes through each earlier moment, across changes of figure" {
  var dance = Dance.new(4), earlier = List<Dance>()
  for figure in Figure.all {
    for _ in 0..70 {
      earlier.push(dance)
      dance.step_forward(figure)
    }
  }

  for expected in reverse earlier {
    dance.step_back()
    expect dance == expected
  }

  expect dance == Dance.new(4) and not dance.has_begun()
}
