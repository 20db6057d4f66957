// Fits the unrolled pole to the screen. `room` is the columns that it may use, and `rows` is its
// own rows, without the marks below it. A cell is about twice as tall as it's wide, so heights are
// in half-rows.
import ./cloth { Strand }
import ./dance { Dance, ticks_per_beat }
import ./places

part proofs/layout

// Satin is made of shaded half-blocks, which need many colors. Threads can be read with none.
// `detail` is how many half-rows show one point of the cloth.
pub table Texture | detail: Size {
  satin           | 1
  threads         | 2
}

// The squeezed view shortens the beats, to bring the whole weave into sight.
pub type Scale = usual | squeezed

// Returns how many of a frame's rows the pole gets. The last is for the dancers' marks.
pub fn pole_rows(frame_rows: Size) -> Size { max(frame_rows - 1, 0) }

// Giving every pair the same whole number of columns keeps the weave even.
fn columns_per_pair(dance: Dance, room: Size) -> Size { room / dance.pairs }

// How much of the weave the room's columns can show.
pub type Fit =
  // There are more ribbons than columns, so some can't be seen.
  | crowded
  // The crossings fill the pole, and the plain weave looks like stripes.
  | narrow
  | roomy

pub fn fit(dance: Dance, room: Size) -> Fit {
  match columns_per_pair(dance, room) {
    0 | 1 => :crowded
    2 => :narrow
    else => :roomy
  }
}

pub fn hides_weave(dance: Dance, room: Size) -> Bool { fit(dance, room) is :narrow }

// The part of the pole that's on the screen. It starts at the column `left`, and `top` is how many
// half-rows have scrolled away.
pub data Window { left: Int, columns: Size, circumference: Int, beat_height: Int, top: Int }
  where beat_height >= 1 and top >= 0

pub fn Window.new(dance: Dance, room: Size, rows: Size, texture: Texture, scale: Scale) -> Window {
  usual = Window.usual(dance, room, rows)
  beats = dance.beats.size
  if scale is :usual or beats == 0 { return usual }

  // Beats that were any shorter than the texture's detail would share cells, and their crossings
  // would show the wrong ribbon. So a dance that's too long for that loses its top.
  beat_height = max(min(2 * rows / beats, usual.beat_height), texture.detail)
  Window { ..usual, beat_height, top: max(beats * beat_height - 2 * rows, 0) }
}

pub fn Window.usual(dance: Dance, room: Size, rows: Size) -> Window {
  columns = match fit(dance, room) {
    :crowded => room
    :narrow | :roomy => columns_per_pair(dance, room) * dance.pairs
  }

  // Ribbons slope at about 45 degrees, unless that would leave fewer than six beats in sight.
  beat_height = max(min(columns.ceil_div(2 * dance.pairs), rows / 3), 2)

  // The weaving goes three quarters of the way down, and from then on the pole scrolls. On a pole
  // of one row, that would take it past the latest beat.
  woven_rows = dance.now * beat_height / ticks_per_beat / 2
  latest_beat_row = (dance.beats.size - 1) * beat_height / 2
  top = 2 * max(min(woven_rows - rows * 3 / 4, latest_beat_row), 0)
  circumference = places.circumference(dance)
  Window { left: (room - columns) / 2, columns, circumference, beat_height, top }
}

pub fn Window.bearing(self, column: Size) -> Int {
  (2 * column + 1) * @circumference / (2 * @columns)
}

pub fn Window.column(self, bearing: Int) -> Int { bearing * @columns / @circumference }

pub fn Window.depth(self, half_row: Size) -> Size {
  (2 * (@top + half_row) + 1) * ticks_per_beat / (2 * @beat_height)
}

// Returns the ribbon that half of a cell shows. Satin draws both halves, and threads the upper.
pub fn Window.strand(self, dance: Dance, column: Size, half_row: Size) -> Strand? {
  cloth.strand_at(dance, min(@depth(half_row), @deepest(dance)), @bearing(column))
}

// Returns the depth below which every row is drawn alike. Loose ribbons narrow as they hang, and
// they have to stay wider than a column, or they could fall between two.
pub fn Window.deepest(self, dance: Dance) -> Size {
  cloth.depth_of_half_width(dance, @circumference / (2 * @columns) + 1)
}

// Returns whether all of a beat, counted from 0, lies within this many rows.
pub spec fn Window.shows_beat(self, beat: Int, rows: Int) -> Bool {
  @top <= beat * @beat_height and (beat + 1) * @beat_height <= @top + 2 * rows
}
