// The colors of the ribbons. They're kept apart from the dance, so recoloring can't disturb a
// plait.
import ./figures { Ring }
import ./places { Dancer }

pub data Rgb { red: u8, green: u8, blue: u8 }

// In the order that recoloring goes through them.
pub table Dye | hex: u32 {
  scarlet     | 0xe8383f
  coral       | 0xff8466
  orange      | 0xf7931e
  gold        | 0xffd23f
  primrose    | 0xfff3a0
  lime        | 0xa8dc4c
  green       | 0x2fa858
  teal        | 0x1fb5ad
  sky         | 0x7ccbf7
  blue        | 0x3d6fe8
  violet      | 0x9159e0
  lilac       | 0xcfaaf5
  magenta     | 0xe0409a
  pink        | 0xffa9c9
  white       | 0xfaf6ec
  slate       | 0x66718c
}

pub fn Dye.rgb(self) -> Rgb {
  Rgb { red: u8.wrap(@hex >> 16), green: u8.wrap(@hex >> 8), blue: u8.wrap(@hex) }
}

// A ring's dyes start at its first dancer, and repeat.
pub type Dyes = List<Dye> where it.size > 0

// Each ring repeats its list. A ring's dyes are all warm or all cool, or all light or all dark, so
// that the crossings stand out.
pub table Palette | title: Str   | roses: List<Dye>                                   | thorns: List<Dye> {
  festival        | "Festival"   | [:scarlet, :gold, :pink]                           | [:blue, :green, :sky]
  candy           | "Candy cane" | [:scarlet]                                         | [:white]
  meadow          | "Meadow"     | [:primrose, :white, :lilac]                        | [:green, :teal]
  rainbow         | "Rainbow"    | [:scarlet, :orange, :gold, :green, :blue, :violet] | [:white]
  sunset          | "Sunset"     | [:gold, :orange, :coral]                           | [:violet, :magenta, :slate]
  gingham         | "Gingham"    | [:blue, :white]                                    | [:sky, :white]
}

// `roses` and `thorns` are a card's dyes, which are worn in place of the palette's.
pub type Wardrobe {
  pub readonly palette: Palette = :festival,
  roses: Dyes? = none,
  thorns: Dyes? = none,
  recolored: Map<Dancer, Dye> = Map(),
}

pub fn Wardrobe.new(take roses: Dyes? = none, take thorns: Dyes? = none) -> Wardrobe {
  Wardrobe { roses, thorns }
}

pub fn Wardrobe.dye(self, dancer: Dancer) -> Dye {
  if @recolored.get(dancer) is some(chosen) { return chosen }
  dyes = match dancer.ring {
    :rose => @roses else @palette.roses
    :thorn => @thorns else @palette.thorns
  }

  dyes[dancer.number % dyes.size]
}

pub fn Wardrobe.ring_dyes(self, ring: Ring, pairs: Size) -> List<Dye> {
  List.filled_by(pairs, number => @dye(Dancer { ring, number }))
}

fn Wardrobe.set_dye(edit self, dancer: Dancer, dye: Dye) { @recolored[dancer] = dye }

// Gives a ribbon the dye that's this many steps on from its own.
pub fn Wardrobe.recolor(edit self, dancer: Dancer, steps: Int) {
  claim is_recolored(old self, self, dancer, steps)

  @set_dye(dancer, Dye.all[(Int(@dye(dancer)) + steps).floor_mod(Dye.all.size)])
}

// Gives the whole of a dancer's ring that dancer's dye.
pub fn Wardrobe.spread_dye(edit self, dancer: Dancer, pairs: Size) {
  claim is_spread(old self, self, dancer, pairs)

  dye = @dye(dancer)
  for number in 0..pairs { @set_dye(Dancer { ring: dancer.ring, number }, dye) }
}

// A new palette recolors every ribbon, including those that were chosen by hand or by a card.
pub fn Wardrobe.next_palette(edit self) {
  claim is_next_palette(old self, self)

  self = Wardrobe { palette: Palette.all[(Int(@palette) + 1) % Palette.all.size] }
}

// Only this dancer's dye has changed, and it's this many steps on.
pub spec fn is_recolored(before: Wardrobe, after: Wardrobe, dancer: Dancer, steps: Int) -> Bool {
  after.palette == before.palette
    and Int(after.dye(dancer)) == (Int(before.dye(dancer)) + steps).floor_mod(Dye.all.size)
    and every other: Dancer { other == dancer or after.dye(other) == before.dye(other) }
}

// All of this dancer's ring have the dancer's dye, and nobody else's has changed.
pub spec fn is_spread(before: Wardrobe, after: Wardrobe, dancer: Dancer, pairs: Int) -> Bool {
  after.palette == before.palette and every other: Dancer {
    is_in_ring = other.ring == dancer.ring and other.number < pairs
    after.dye(other) == before.dye(if is_in_ring { dancer } else { other })
  }
}

// The palette is the next one, and no dye is left from before.
pub spec fn is_next_palette(before: Wardrobe, after: Wardrobe) -> Bool {
  Int(after.palette) == (Int(before.palette) + 1) % Palette.all.size
    and after.recolored.is_empty()
    and after.roses is none
    and after.thorns is none
}
