// The figures that can be called: which rings move, and who takes the outside when two dancers
// pass. In every figure, each dancer passes one dancer of the other ring on each beat.

// Seen from above, the roses go counterclockwise and the thorns go clockwise.
pub type Ring = rose | thorn

pub table Figure | title: Str              | standing: Ring? {
  over_one       | "Over one, under one"   | none
  over_two       | "Over two, under two"   | none
  roses_stand    | "Roses stand still"     | some(:rose)
  thorns_stand   | "Thorns stand still"    | some(:thorn)
  over_three     | "Over three, under one" | none
  basket         | "Basket, in couples"    | none
  barbers_pole   | "Barber's pole"         | none
}

// Returns the digit that calls the figure, and that stands for it on a card.
pub fn Figure.key(self) -> Int { Int(self) + 1 }

pub fn Figure.from_key(char: Char) -> Figure? {
  digit = try char.to_digit(10)
  Figure.all.first_where(figure => figure.key() == digit)
}

// Returns whether this many pairs can dance the figure. The basket leaves nobody out of a couple.
pub fn Figure.suits(self, pairs: Size) -> Bool { self is not :basket or pairs % 2 == 0 }

// Returns how many places a ring moves in a beat. Two dancers who pass trade places, so if one
// ring stands, the other has to go twice as far.
pub fn Figure.stride(self, ring: Ring) -> Size {
  claim result <= 2
  claim (result == 0) == (@standing == some(ring))

  standing = @standing else return 1
  if standing == ring { 0 } else { 2 }
}

// Returns whose dancer takes the outside when the rose with this number passes a thorn.
//
// Beats are counted from the start of the dance and not from the call, so the weave keeps its
// rhythm when a ring stops or sets off again.
pub fn Figure.outside(self, beat: Size, rose: Size) -> Ring {
  is_rose_outside = match self {
    :over_one | :roses_stand | :thorns_stand => beat % 2 == 0
    :over_two => beat % 4 < 2
    :over_three => beat % 4 < 3
    // The second of a couple follows the first's path, and so reaches each turn a beat apart.
    :basket => (beat + rose % 2) % 4 < 2
    :barbers_pole => true
  }

  if is_rose_outside { :rose } else { :thorn }
}
