// A dance so far. Time is counted in whole ticks, so that dancing backward is exact.
import ./figures { Figure }

pub const ticks_per_beat = 48
pub const starting_pairs = 6

pub type Pairs = Size where it >= 1

// `rose_start` is how many places the roses had moved when the beat began.
pub data Beat { figure: Figure, rose_start: Size }

pub type Dance {
  pub readonly pairs: Pairs,
  pub readonly now: Size = 0,
  pub readonly beats: List<Beat> = [],
}
  // There's a record of each beat that has begun, and of no other.
  claim @beats.size == (@now + ticks_per_beat - 1) / ticks_per_beat
  // Each beat begins where the one before it ended.
  claim every index in 0..@beats.size { @beats[index].rose_start == rose_places(@beats[..index]) }
  // **No beat of the basket is danced with an odd number of pairs.**
  claim every beat in @beats { beat.figure is not :basket or @pairs % 2 == 0 }

// Returns how many places the roses have moved after these beats.
fn rose_places(beats: [Beat]) -> Int {
  last = beats.last() else return 0
  last.rose_start + last.figure.stride(:rose)
}

pub fn Dance.new(pairs: Pairs) -> Dance { Dance { pairs } }

pub fn Dance.has_begun(self) -> Bool { @now > 0 }

pub fn Dance.is_between_beats(self) -> Bool { @now % ticks_per_beat == 0 }

// Returns the figure of each beat that has begun.
pub fn Dance.figures(self) -> List<Figure> {
  claim @has_figures(result)

  @beats.map(beat => beat.figure)
}

pub spec fn Dance.has_figures(self, figures: [Figure]) -> Bool {
  figures.size == @beats.size
    and every index in 0..figures.size { figures[index] == @beats[index].figure }
}

// Returns whether this is the earlier dance, with or without more danced after it.
pub spec fn Dance.continues(self, earlier: Dance) -> Bool {
  @pairs == earlier.pairs and @now >= earlier.now and earlier.beats.is_prefix_of(@beats)
}

// Dances one tick. A beat that's under way keeps its figure, so `called` waits for the next one.
pub fn Dance.step_forward(edit self, called: Figure) {
  proved require called.suits(@pairs)

  claim @now == old @now + 1 and @pairs == old @pairs
  claim @beats[..(old @beats).size] == old @beats
  claim if @beats.size > (old @beats).size { @beats.last()?.figure == some(called) }

  if @now % ticks_per_beat == 0 {
    @beats.push(Beat { figure: called, rose_start: rose_places(@beats) })
  }

  @now += 1
}

// Undoes the last tick.
pub fn Dance.step_back(edit self) {
  require @has_begun()

  claim @now == old @now - 1 and @pairs == old @pairs
  claim @beats == (old @beats)[..@beats.size]

  @now -= 1
  if @now % ticks_per_beat == 0 { _ = @beats.pop() }
}
