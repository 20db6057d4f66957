// **Backward undoes forward,** as the user does it. These functions play the app for the prover,
// and the program never calls them.
import ./app { Action, App }
import ./figures { Figure }

// What can happen next: the user does something, or a frame goes by.
pub type Event = act(Action) | frame

// Dances some frames, each with a call or none, reverses, and lets as many frames go by. That gives
// exactly the dance that there was at the start, unless a card's end stopped the dancers on the
// way.
pub fn dances_there_and_back(start: App, calls: [Figure?]) -> Bool {
  require start.motion is :dancing and not start.is_unwinding

  claim result

  var app = start
  for done, call in calls {
    invariant app.dance.now == start.dance.now + done * start.pace.ticks_per_frame
    invariant app.motion is :dancing and not app.is_unwinding and app.pace == start.pace

    // The beats that were there at the start are never touched.
    invariant app.dance.continues(start.dance)

    if call is some(figure) { app.act(:call(figure)) }
    app.advance()
    if app.is_finished() { return true }
  }

  app.act(:turn_around)
  for undone in 0..calls.size {
    invariant app.dance.now == start.dance.now + (calls.size - undone) * start.pace.ticks_per_frame
    invariant undone == calls.size or (app.motion is :dancing and app.is_unwinding)
    invariant app.pace == start.pace and app.dance.continues(start.dance)

    app.advance()
  }

  app.dance == start.dance
}

// However the user pauses, reverses, calls figures or changes the pace, the dance is exactly as it
// was whenever it's back at the same moment. That lasts until they go back past that moment, or
// start anew, as an encore does.
pub fn is_the_same_on_return(start: App, events: [Event]) -> Bool {
  require start.dance.has_begun()

  claim result

  var app = start
  for event in events {
    invariant app.dance.continues(start.dance)

    match event {
      :act(action) => app.act(action)
      :frame => app.advance()
    }

    if app.dance.now < start.dance.now { return true }
    if app.dance.now == start.dance.now and app.dance != start.dance { return false }
  }

  true
}
