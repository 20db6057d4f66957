import ./dance { ticks_per_beat }

fn App.wait(edit self, frames: Size) {
  for _ in 0..frames { @advance() }
}

// Each step is an action, and then some frames. With shorter waits, more actions fall within a beat
// or a card.
fn App.take_steps(edit self, steps: [(Action, u8)], frames_below: Size = 256) {
  for (action, frames) in steps {
    @act(action)
    @wait(Int(frames) % frames_below)
  }
}

test "the dancers wait until they're started, and stop when they're paused" {
  var app = App.new()
  app.wait(5)
  expect app.dance.now == 0

  app.act(:start_or_pause)
  app.wait(5)
  app.act(:start_or_pause)
  app.wait(5)
  expect app.dance.now == 15
}

test "the pace changes how far a frame goes, and stops at its ends" {
  (action, ticks) = each((Action.faster, 12), (Action.slower, 1))
  var app = App.new()
  for _ in 0..10 { app.act(action) }
  app.act(:start_or_pause)
  app.advance()
  expect app.dance.now == ticks
}

test "one beat stops exactly between beats, at any pace and in either direction" {
  var app = App { dance: Dance.new(2), pace: each(Pace.all) }
  app.act(:start_or_pause)
  app.advance()
  for _ in 0..2 {
    app.act(:one_beat)
    app.wait(100)
  }

  expect app.dance.now == 2 * ticks_per_beat

  app.act(:turn_around)
  app.act(:one_beat)
  app.wait(100)
  expect app.dance.now == ticks_per_beat
}

test "pairs come and go only while nothing is woven" {
  var app = App.new()
  app.act(:add_pair)
  app.act(:start_or_pause)
  app.advance()
  app.act(each(:add_pair, :remove_pair))
  expect app.dance.pairs == 7 and app.notice == :dance_has_begun

  app.act(:new_dance)
  for _ in 0..7 { app.act(:remove_pair) }
  expect app.dance == Dance.new(1) and app.notice == :last_pair
}

test "whatever was done, unwinding ends at rest on a bare pole" (steps: List<(Action, u8)>) {
  var app = App.new()
  app.take_steps(steps)

  pairs = app.dance.pairs
  if app.dance.has_begun() {
    if not app.is_unwinding { app.act(:turn_around) }
    if app.motion is not :dancing { app.act(:start_or_pause) }
    app.wait(app.dance.now)
    expect app.motion is :resting
  }

  expect app.dance == Dance.new(pairs) and not app.is_unwinding
}

test "picking goes by where the dancers stand now, and visits each of them" {
  var app = App { dance: Dance.new(2) }, visited = List<Text>()
  app.act(:one_beat)
  app.wait(100)
  for _ in 0..4 {
    app.act(:pick(:next))
    visited.push("{app.picked.ring.name} {app.picked.number}")
  }

  expect visited == ["thorn 1", "rose 1", "thorn 0", "rose 0"]
}

test "the arrows pick the next ribbon along, at any moment of a dance" (steps: List<(Action, u8)>) {
  var app = App.new()
  app.take_steps(steps, frames_below: 20)

  from = app.picked
  app.act(:pick(:next))
  gap = bearing_between(app.dance, from, app.picked)
  for other in places.dancers(app.dance) {
    expect not (0 < bearing_between(app.dance, from, other) < gap)
  }

  app.act(:pick(:previous))
  expect app.picked == from
}

fn bearing_between(dance: Dance, from: Dancer, to: Dancer) -> Int {
  (places.bearing(dance, to, dance.now) - places.bearing(dance, from, dance.now)).floor_mod(
    places.circumference(dance)
  )
}

test "a dye can be given to a whole ring" {
  var app = App { dance: Dance.new(2) }
  app.act(:recolor_ring)
  dyes = places.dancers(app.dance).map(dancer => app.wardrobe.dye(dancer))
  expect dyes == [:scarlet, :blue, :scarlet, :green]
}

// Starts with or without a card, and takes the steps. Returns none if they leave nothing woven.
fn woven_by(steps: [(Action, u8)]) -> App? {
  var app = each(App.new(), App.following(cards.parse(cards.may)))
  app.act(:start_or_pause)
  app.take_steps(steps, frames_below: 40)
  if app.dance.has_begun() { app } else { none }
}

// Returns the dance with the beat that's under way finished.
fn App.finished_dance(self) -> Dance {
  var whole = copy @dance
  while not whole.is_between_beats() { whole.step_forward(:over_one) }
  whole
}

fn App.dance_to_the_end(edit self) {
  @act(:start_or_pause)
  while @motion is :dancing { @advance() }
}

test "whatever was done, an encore gives the same pole" (steps: List<(Action, u8)>) {
  before = woven_by(steps) else return
  var app = copy before
  app.act(:encore)
  app.dance_to_the_end()
  expect app.dance == before.finished_dance() and app.wardrobe == before.wardrobe
}

test "an encore may be larger than a card's file" {
  var app = App.following(cards.card_of("pairs 1000 / figure 7 for 100000"))
  app.act(:add_pair)
  app.dance_to_the_end()
  app.act(:call(:over_one))
  app.act(:one_beat)
  app.wait(1)
  app.act(:encore)
  app.dance_to_the_end()
  expect app.dance.pairs == 1001 and app.dance.now == 100_001 * ticks_per_beat
}

test "whatever was done, its card opens and gives the same pole" (steps: List<(Action, u8)>) {
  before = woven_by(steps) else return
  var app = App.following(cards.parse(before.woven_card().file_text() else panic("it fits a file")))
  app.dance_to_the_end()
  expect app.dance == before.finished_dance()
  for dancer in places.dancers(before.dance) {
    expect app.wardrobe.dye(dancer) == before.wardrobe.dye(dancer)
  }
}

test "whatever was done, switching the view made no other difference" (steps: List<(Action, u8)>) {
  var app = each(App.new(), App.following(cards.parse(cards.may)))
  var unswitched = copy app
  for (action, frames) in steps {
    app.act(:switch_scale)
    app.wait(frames % 20)
    app.act(action)
    unswitched.wait(frames % 20)
    unswitched.act(action)
    expect App { ..app, scale: unswitched.scale } == unswitched
  }
}
