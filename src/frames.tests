// Reads back what was painted, for the tests of both pictures and of the whole screen.
import extra/tui { Color, Frame, Style }
import ./dyes { Wardrobe }
import ./ink
import ./places { Dancer }

// Returns the character and the style in each cell of each row.
pub fn cells(frame: Frame) -> List<List<(Char, Style)>> {
  frame.runs()
    .map(runs => runs.flat_map(run => run.text.char_list().map(char => (char, run.style))))
}

// Returns whether this is the color of the dancer's ribbon, in a light from `dimmest` to 105
// percent. A ribbon is at its dimmest along its edge, as it dives under another.
pub fn is_shade_of(
  color: Color,
  dancer: Dancer,
  wardrobe: Wardrobe = Wardrobe.new(),
  dimmest: Int = 48,
) -> Bool {
  rgb = wardrobe.dye(dancer).rgb()
  for light in reverse dimmest..=105 {
    if color == ink.lit(rgb, light) { return true }
  }

  false
}
