// What's proved of the hints. These work out the pole's rows and a pair's columns for themselves,
// so that they don't share a slip with the layout.
part of hints

// **No beat goes missing unsaid.** In the squeezed view, the beats that aren't wholly in sight are
// just the earliest ones that the hint counts, and with no count there are none.
pub proof fn hint_counts_what_is_out_of_sight(
  dance: Dance,
  room: Size,
  frame_rows: Size,
  texture: Texture,
  beat: Size,
) {
  require beat < dance.beats.size

  spec rows = max(frame_rows - 1, 0)
  spec is_in_sight = Window.new(dance, room, rows, texture, :squeezed).shows_beat(beat, rows)

  claim match hint(dance, room, frame_rows, texture, :squeezed) {
    some(:beats_out_of_sight(count)) =>
      1 <= count <= dance.beats.size and is_in_sight == (beat >= count)
    else => is_in_sight
  }
}

// Each hint is given just when it applies, and the count comes first.
pub proof fn hint_is_given_when_it_applies(
  dance: Dance,
  room: Size,
  frame_rows: Size,
  texture: Texture,
  scale: Scale,
) {
  spec rows = max(frame_rows - 1, 0)
  spec beats = dance.beats.size
  spec most_beats = if texture is :satin { 2 * rows } else { rows }

  claim hint(dance, room, frame_rows, texture, scale)
    == if scale is :squeezed and beats > most_beats {
      some(Hint.beats_out_of_sight(beats - most_beats))
    } else if beats > 0 and 2 * dance.pairs <= room < 3 * dance.pairs {
      some(Hint.too_narrow)
    } else if scale is :squeezed and beats > rows and room >= 3 * dance.pairs {
      some(Hint.too_squeezed)
    } else {
      none
    }
}
