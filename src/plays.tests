import ./cards

// A claim says nothing about a call that panics, so this shows that these two get to their ends.
test "the plays run from any moment of a dance" (calls: List<Figure?>, events: List<Event>) {
  var start = each(App.new(), App.following(cards.parse(cards.may)))
  start.act(:start_or_pause)
  expect dances_there_and_back(start, calls)

  for _ in 0..each(1, 16, 21) { start.advance() }
  expect dances_there_and_back(start, calls) and is_the_same_on_return(start, events)
}
