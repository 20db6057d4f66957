const rose = Dancer { ring: :rose, number: 0 }
const thorn = Dancer { ring: :thorn, number: 0 }

expect Dye.scarlet.rgb() == Rgb { red: 0xe8, green: 0x38, blue: 0x3f }

test "every palette dresses any dancer" (dancer: Dancer) {
  wardrobe = Wardrobe { palette: each(Palette.all) }
  expect (wardrobe.palette.roses + wardrobe.palette.thorns).has(wardrobe.dye(dancer))
}

test "recoloring changes one ribbon, and goes around the dyes either way" {
  var wardrobe = Wardrobe.new()
  wardrobe.recolor(rose, 1)
  expect wardrobe.dye(rose) == :coral and wardrobe.dye(thorn) == :blue
  expect wardrobe.dye(Dancer { ring: :rose, number: 3 }) == :scarlet

  wardrobe.recolor(rose, -2)
  expect wardrobe.dye(rose) == :slate
}

test "a new palette replaces colors that were chosen by hand" {
  var wardrobe = Wardrobe.new()
  wardrobe.set_dye(thorn, :lime)
  wardrobe.next_palette()
  expect wardrobe.palette == :candy and wardrobe.dye(thorn) == :white
}

test "a card's colors repeat around their ring, until a new palette replaces them" {
  var wardrobe = Wardrobe.new(roses: [:lime, :teal])
  wardrobe.recolor(rose, 1)
  expect wardrobe.ring_dyes(:rose, 5) == [:green, :teal, :lime, :teal, :lime]
  expect wardrobe.ring_dyes(:thorn, 5) == [:blue, :green, :sky, :blue, :green]

  wardrobe.next_palette()
  expect wardrobe.ring_dyes(:rose, 5) == List.filled(5, Dye.scarlet)
}
