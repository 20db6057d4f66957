// What's proved of the pole's width, and of which beats are in sight.
part of layout

// The pole fits in the room, and fills most of it.
pub proof fn window_fits(dance: Dance, room: Size, rows: Size, texture: Texture, scale: Scale) {
  require room > 0

  spec window = Window.new(dance, room, rows, texture, scale)
  claim 0 <= window.left and window.left + window.columns <= room and 2 * window.columns > room
}

// **The columns cover exactly one lap.** They go around the pole in steps that are as even as whole
// bearings allow, and the step from the last column to the first is like any other.
pub proof fn columns_cover_one_lap(
  dance: Dance,
  room: Size,
  rows: Size,
  texture: Texture,
  scale: Scale,
  column: Size,
) {
  spec window = Window.new(dance, room, rows, texture, scale)

  require column < window.columns

  spec lap = places.circumference(dance)
  spec next = if column + 1 < window.columns {
    window.bearing(column + 1)
  } else {
    lap + window.bearing(0)
  }

  spec step = next - window.bearing(column)

  claim 0 <= window.bearing(column) < lap
  claim (step * window.columns - lap).abs() < window.columns
}

// The weave is said to be hidden just when the pole that's drawn has two columns for each pair.
pub proof fn weave_is_hidden_at_two_columns(
  dance: Dance,
  room: Size,
  rows: Size,
  texture: Texture,
  scale: Scale,
) {
  claim hides_weave(dance, room)
    == (Window.new(dance, room, rows, texture, scale).columns == 2 * dance.pairs)
}

// **The latest beat is in sight,** in either view, and that's all of it even if it's under way.
pub proof fn latest_beat_is_in_sight(
  dance: Dance,
  room: Size,
  rows: Size,
  texture: Texture,
  scale: Scale,
) {
  require dance.has_begun(), rows > 0

  claim Window.new(dance, room, rows, texture, scale).shows_beat(dance.beats.size - 1, rows)
}

// The squeezed view shows every beat, or else the latest ones: two for each row in satin, and one
// in threads.
pub proof fn squeezed_weave_is_in_sight(
  dance: Dance,
  room: Size,
  rows: Size,
  texture: Texture,
  beat: Size,
) {
  spec most_beats = if texture is :satin { 2 * rows } else { rows }

  require beat < dance.beats.size, dance.beats.size - beat <= most_beats

  spec window = Window.new(dance, room, rows, texture, :squeezed)
  claim window.shows_beat(beat, rows)
  claim if dance.beats.size <= most_beats { window.top == 0 }
}

// Squeezed beats are as tall as will fit, but never taller than usual, and the width is unchanged.
pub proof fn squeezing_only_shortens_beats(dance: Dance, room: Size, rows: Size, texture: Texture) {
  spec usual = Window.new(dance, room, rows, texture, :usual)
  spec squeezed = Window.new(dance, room, rows, texture, :squeezed)

  claim squeezed.beat_height <= usual.beat_height
  claim squeezed.beat_height == usual.beat_height
    or dance.beats.size * (squeezed.beat_height + 1) > 2 * rows
  claim squeezed == Window { ..usual, beat_height: squeezed.beat_height, top: squeezed.top }
}
