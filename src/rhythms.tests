import ./app { App }

// The user calls a figure, turns around if need be, and lets the dancers go for some ticks.
data Spell { called: Figure, is_backward: Bool, ticks: u8 }

type Spells = List<Spell> where it.size <= 10

// The pairs that can be left once some of the starting six have gone.
type RemainingPairs = Size where 1 <= it <= 6

// Dances the spells a tick at a time. Also returns the figure that each beat should have.
fn dance_spells(pairs: RemainingPairs, spells: [Spell]) -> (Dance, List<Figure>) {
  var app = App.new(), figures = List<Figure>(), now = 0, called = Figure.over_one
  while app.dance.pairs > pairs { app.act(:remove_pair) }
  while app.pace is not :stately { app.act(:slower) }
  for spell in spells {
    app.act(:call(spell.called))
    if spell.called is not :basket or pairs % 2 == 0 { called = spell.called }
    if app.is_unwinding != spell.is_backward { app.act(:turn_around) }
    if app.motion is :resting { app.act(:start_or_pause) }
    for _ in 0..if spell.is_backward { min(Int(spell.ticks), now) } else { Int(spell.ticks) } {
      app.advance()
      now += if spell.is_backward { -1 } else { 1 }
      if now > figures.size * ticks_per_beat { figures.push(called) }
      figures.truncate(now.ceil_div(ticks_per_beat))
    }
  }

  expect app.dance.now == now
  (app.dance, figures)
}

fn expected_pass(figure: Figure, pairs: RemainingPairs, dancer: Dancer, beat: Size) -> u8 {
  rose = if dancer.ring is :rose { dancer.number } else { (dancer.number - beat).floor_mod(pairs) }
  head_start = if figure is :basket { rose % 2 } else { 0 }
  places.expected_passes(figure, dancer.ring)[(beat + head_start) % 8]
}

fn expect_passes_as_called(pairs: RemainingPairs, spells: [Spell]) {
  (dance, figures) = dance_spells(pairs, spells)
  for dancer in places.dancers(dance) {
    expected = List.filled_by(
      (dance.now + half_beat) / ticks_per_beat,
      beat => expected_pass(figures[beat], pairs, dancer, beat),
    )
    expect places.watched_passes(dance, dancer).bytes == expected
  }
}

test "dancers are seen to pass as was called, whatever was danced and unwound" (
  pairs: RemainingPairs,
  spells: Spells,
) {
  expect_passes_as_called(pairs, spells)
}

test "after unwinding into an earlier figure, the new call is danced in its own rhythm" {
  expect_passes_as_called(each(3, 4), [
    Spell { called: each(Figure.all), is_backward: false, ticks: 130 },
    Spell { called: :over_three, is_backward: false, ticks: 200 },
    Spell { called: :barbers_pole, is_backward: true, ticks: each(186, 220) },
    Spell { called: each(Figure.all), is_backward: false, ticks: 255 },
  ])
}
