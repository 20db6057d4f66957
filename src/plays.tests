// A claim says nothing about a call that panics, so these show that every play gets to its end.
import system { FakeDisk }
import ./cards

with Fs, Disk, FileInfo, FileControl = FakeDisk.new()

// Returns dancers who are about to take their first step, with or without a card.
fn setting_off() -> App {
  var app = each(App.new(), App.following(cards.parse(cards.may)))
  app.act(:start_or_pause)
  app
}

// Goes on to the start of the first beat, to its end, or into the second.
fn dance_a_while(edit app: App) {
  for _ in 0..each(1, 16, 21) { app.advance() }
}

test "the plays run from any moment of a dance" (calls: List<Figure?>, events: List<Event>) {
  var start = setting_off()
  called = calls.filter_map(call => call)
  expect unwinds_exactly(start.dance, called) and dances_there_and_back(start, calls)

  dance_a_while(edit start)
  expect unwinds_exactly(start.dance, called) and dances_there_and_back(start, calls)
  expect is_the_same_on_return(start, events)
}

test "the play of a save runs on, forward or backward" (events: List<Event>) {
  var saved = setting_off()
  dance_a_while(edit saved)
  if each(false, true) { saved.act(:turn_around) }
  saved.save()
  expect saved_beats_stay_true(saved, events)

  // An action ends that play early, so this one has only frames.
  expect saved_beats_stay_true(saved, List.filled(events.size, Event.frame))
}
