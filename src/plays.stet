// These functions play the dance and the app for the prover, and the program never calls them. Each
// states a rule about a run of any length, by claiming that it returns true.
import ./app { Action, App }
import ./dance { Dance }
import ./figures { Figure }

// What can happen next: the user does something, or a frame goes by.
pub type Event = act(Action) | frame

fn apply(edit app: App, event: Event) {
  match event {
    :act(action) => app.act(action)
    :frame => app.advance()
  }
}

// **Backward undoes forward,** from any moment of any dance, whatever is called at each tick.
pub fn unwinds_exactly(start: Dance, calls: [Figure]) -> Bool {
  proved require every called in calls { called.suits(start.pairs) }

  claim result

  var dance = start
  for called in calls { dance.step_forward(called) }

  for undone in 0..calls.size {
    invariant dance.now == start.now + calls.size - undone and dance.pairs == start.pairs

    // The beats that were there at the start are never touched.
    invariant dance.beats[..start.beats.size] == start.beats

    dance.step_back()
  }

  dance == start
}

// **Backward undoes forward,** as the user does it. This dances some frames, each with a call or
// none, reverses, and lets as many frames go by. That gives exactly the dance that there was at the
// start, unless a card's end stopped the dancers on the way.
pub fn dances_there_and_back(start: App, calls: [Figure?]) -> Bool {
  require start.motion is :dancing and not start.is_unwinding

  claim result

  var app = start
  for done, call in calls {
    invariant app.dance.now == start.dance.now + done * start.pace.ticks_per_frame
    invariant app.motion is :dancing and not app.is_unwinding and app.pace == start.pace

    // The beats that were there at the start are never touched.
    invariant app.dance.continues(start.dance)

    if call is some(figure) { app.act(:call(figure)) }
    app.advance()
    if app.is_finished() { return true }
  }

  app.act(:turn_around)
  for undone in 0..calls.size {
    invariant app.dance.now == start.dance.now + (calls.size - undone) * start.pace.ticks_per_frame
    invariant undone == calls.size or (app.motion is :dancing and app.is_unwinding)
    invariant app.pace == start.pace and app.dance.continues(start.dance)

    app.advance()
  }

  app.dance == start.dance
}

// However the user pauses, reverses, calls figures or changes the pace, the dance is exactly as it
// was whenever it's back at the same moment. That lasts until they go back past that moment, or
// start anew, as an encore does.
pub fn is_the_same_on_return(start: App, events: [Event]) -> Bool {
  require start.dance.has_begun()

  claim result

  var app = start
  for event in events {
    invariant app.dance.continues(start.dance)

    apply(edit app, event)
    if app.dance.now < start.dance.now { return true }
    if app.dance.now == start.dance.now and app.dance != start.dance { return false }
  }

  true
}

// **"Saved as" means all of it.** This starts just after a save. For as long as its notice lasts,
// that has the number of beats that were saved, and the pole has just those beats, or the first of
// them, or those and more.
pub fn saved_beats_stay_true(saved: App, events: [Event]) -> Bool {
  require saved.notice is some(:saved(_, beats)) and beats == saved.dance.beats.size

  claim result

  var app = saved
  for event in events {
    // Every action clears the notice, so the dancers have only gone one way since the save.
    invariant app.notice == saved.notice and app.is_unwinding == saved.is_unwinding
    invariant if app.is_unwinding {
      saved.dance.continues(app.dance)
    } else {
      app.dance.continues(saved.dance)
    }

    apply(edit app, event)
    if app.notice is not some(:saved(_, _)) { return true }
  }

  in_both = min(app.dance.beats.size, saved.dance.beats.size)
  app.notice == saved.notice and app.dance.beats[..in_both] == saved.dance.beats[..in_both]
}
