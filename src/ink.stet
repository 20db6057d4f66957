// How dyes and dancers look on a terminal, in both pictures.
import extra/tui { Color, Style }
import ./dyes { Rgb, Wardrobe }
import ./figures { Ring }
import ./places { Dancer }

// Returns a color at this percentage of its brightness, up to white.
pub fn lit(rgb: Rgb, percent: Int) -> Color {
  :rgb(scaled(rgb.red, percent), scaled(rgb.green, percent), scaled(rgb.blue, percent))
}

// Returns a dark color for what lies behind a ribbon or its threads. A terminal that can't shade
// would show it as the nearest plain color, which may be the ribbon's own, so there it's black.
pub fn backdrop(rgb: Rgb, percent: Int, can_shade: Bool) -> Color {
  if can_shade { lit(rgb, percent) } else { :black }
}

fn scaled(channel: u8, percent: Int) -> u8 { u8((Int(channel) * percent / 100).clamp(0, 255)) }

pub table mark(ring: Ring) -> Str {
  :rose  => "●"
  :thorn => "◆"
}

// The picked dancer stands out as a block of their color.
pub fn mark_style(wardrobe: Wardrobe, dancer: Dancer, picked: Dancer) -> Style {
  Style { color: lit(wardrobe.dye(dancer).rgb(), 100), bold: true, reverse: dancer == picked }
}
