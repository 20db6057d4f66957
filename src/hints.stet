// Finds what the picture of the pole leaves out. The words for it are in view.stet.
import ./dance { Dance }
import ./layout { Scale, Texture, Window, fit, pole_rows }

part proofs/hints

pub type Hint = beats_out_of_sight(Int) | too_narrow | too_squeezed

// Returns the hint for what `pole.draw` paints in a frame of this size.
pub fn hint(dance: Dance, room: Size, frame_rows: Size, texture: Texture, scale: Scale) -> Hint? {
  if not dance.has_begun() { return none }
  window = Window.new(dance, room, pole_rows(frame_rows), texture, scale)
  if scale is :squeezed and window.top > 0 {
    return :beats_out_of_sight(window.top / window.beat_height)
  }

  match fit(dance, room) {
    :crowded => none  // `pole.draw` asks for room itself, in place of the marks.
    :narrow => :too_narrow
    :roomy => if window.beat_height == 1 { :too_squeezed } else { none }
  }
}
