// Returns a rose's passes from the first beat on, with O for over and u for under.
fn passes(figure: Figure, rose: Size) -> Text {
  var text = ""
  for beat in 0..8 {
    text.add(if figure.outside(beat, rose) is :rose { "O" } else { "u" })
  }

  text
}

test "each figure has the rhythm that it's named for" {
  rose = each(0..4)
  expect passes(each(:over_one, :roses_stand, :thorns_stand), rose) == "OuOuOuOu"
  expect passes(:over_two, rose) == "OOuuOOuu"
  expect passes(:over_three, rose) == "OOOuOOOu"
  expect passes(:barbers_pole, rose) == "OOOOOOOO"
}

test "in the basket, the dancers of a couple turn a beat apart" {
  expect passes(:basket, each(0, 2)) == "OOuuOOuu"
  expect passes(:basket, each(1, 3)) == "OuuOOuuO"
}

test "a ring hurries when the other one stands" {
  expect Figure.over_one.stride(each(Ring.all)) == 1
  expect Figure.roses_stand.stride(:rose) == 0 and Figure.roses_stand.stride(:thorn) == 2
  expect Figure.thorns_stand.stride(:rose) == 2 and Figure.thorns_stand.stride(:thorn) == 0
}
