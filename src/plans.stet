// Where the dancers get each beat's figure from: the last call, or a card.
import ./dance { Dance }
import ./figures { Figure }

// One figure for each beat.
pub type Figures = List<Figure> where it.size > 0

pub type Plan = called(Figure) | card(Figures)

// Returns the figure for a beat, counted from 0. Past a card's end, that's its last.
pub fn Plan.figure(self, beat: Size, pairs: Size) -> Figure {
  claim result.suits(pairs)

  figure = match self {
    :called(called) => called
    :card(figures) => figures[min(beat, figures.size - 1)]
  }

  suited_to(figure, pairs)
}

// Replaces a call that this many pairs can't dance. A card keeps its baskets for later.
pub fn Plan.adapt_to(edit self, pairs: Size) {
  if self is :called(figure) { self = :called(suited_to(figure, pairs)) }
}

// Returns the figure, or the one that takes its place if this many pairs can't dance it.
fn suited_to(figure: Figure, pairs: Size) -> Figure {
  if figure.suits(pairs) { figure } else { :over_two }
}

// Returns whether the dance has come to the end of a card's last beat.
pub fn Plan.has_run_out(self, dance: Dance) -> Bool {
  self is :card(figures) and dance.beats.size == figures.size and dance.is_between_beats()
}

pub fn Plan.has_basket(self) -> Bool {
  match self {
    :called(figure) => figure is :basket
    :card(figures) => figures.has(:basket)
  }
}

// Returns how a card's figure is to be danced by this many pairs.
pub spec fn as_danced(figure: Figure, pairs: Int) -> Figure {
  if figure is :basket and pairs % 2 == 1 { :over_two } else { figure }
}
