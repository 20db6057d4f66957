// What the user can do to a dance. This module knows nothing about keys or the screen.
import ./card_files
import ./cards { Card }
import ./dance { Dance, Pairs, starting_pairs, ticks_per_beat }
import ./dyes { Wardrobe }
import ./figures { Figure }
import ./layout { Scale, Texture }
import ./places { Dancer }
import ./plans { Plan, as_danced }

// The dancers move this often.
pub const frame_time = 40ms

pub table Pace | ticks_per_frame: Size {
  stately      | 1
  gentle       | 2
  walking      | 3
  lively       | 4
  skipping     | 6
  romping      | 8
  whirling     | 12
}

pub type Motion = resting | to_end_of_beat | dancing

pub table Way | step: Int {
  previous    | -1
  next        | 1
}

pub type Action =
  | start_or_pause
  | one_beat
  | turn_around
  | faster
  | slower
  | call(Figure)
  | add_pair
  | remove_pair
  | new_dance
  | encore
  | switch_texture
  | switch_scale
  | pick(Way)
  | recolor(Way)
  | recolor_ring
  | next_palette

pub type App {
  pub readonly dance: Dance,
  pub readonly plan: Plan = :called(:over_one),
  pub readonly motion: Motion = :resting,
  pub readonly is_unwinding: Bool = false,
  pub readonly pace: Pace = :walking,
  pub readonly wardrobe: Wardrobe = Wardrobe.new(),
  pub readonly texture: Texture = :satin,
  pub readonly scale: Scale = :usual,
  // The dancer whose ribbon is to be recolored.
  pub readonly picked: Dancer = places.dancer_at(0),
  // Why the last action was refused, why it changed the figure, or how a save went. The next
  // action clears it or replaces it. It also goes when the dance begins or is all unwound.
  pub readonly notice: Notice? = none,
}
  // The dancers face forward again once there's nothing left to unwind.
  claim if @is_unwinding { @dance.now > 0 }
  // The picked dancer is one of those who are there.
  claim @picked.number < @dance.pairs
  // The basket is only called with an even number of pairs.
  claim if @plan is :called(:basket) { @dance.pairs % 2 == 0 }
  // **In step with the card.** Every beat is the card's, and nobody dances past its end.
  claim if @plan is :card(figures) {
    @dance.beats.size <= figures.size and every index in 0..@dance.beats.size {
      @dance.beats[index].figure == as_danced(figures[index], @dance.pairs)
    }
  }
  claim if is_at_end(@plan, @dance) and not @is_unwinding { @motion is :resting }
  // The notice is still true.
  claim match @notice {
    none => true
    some(:nothing_to_unwind | :nothing_woven) => @dance.now == 0
    some(:dance_has_begun | :too_many_beats | :not_saved) => @dance.now > 0
    some(:too_many_pairs) => @dance.now > 0 and @dance.pairs > 1000
    // Turning around clears it, so no saved beat has been unwound and then danced anew.
    some(:saved(_, beats)) => @dance.now > 0
      and if @is_unwinding { @dance.beats.size <= beats } else { @dance.beats.size >= beats }
    some(:last_pair) => @dance.pairs == 1
    some(:basket_refused) => @dance.pairs % 2 == 1
    some(:basket_replaced) => @dance.pairs % 2 == 1
      and (@plan is :called(:over_two) or (@plan is :card(figures) and figures.has(:basket)))
    some(:card_ended) => is_at_end(@plan, @dance) and not @is_unwinding
  }

pub type Notice =
  | nothing_to_unwind
  | nothing_woven
  | dance_has_begun
  | last_pair
  | basket_refused
  | basket_replaced
  | card_ended
  | saved(number: Int, beats: Size)
  | too_many_pairs
  | too_many_beats
  | not_saved

spec fn is_at_end(plan: Plan, dance: Dance) -> Bool {
  plan is :card(figures) and dance.now == figures.size * ticks_per_beat
}

pub fn App.new(texture: Texture = :satin) -> App {
  App { dance: Dance.new(starting_pairs), texture }
}

pub fn App.following(card: Card, texture: Texture = :satin) -> App {
  claim result.dance == Dance.new(card.pairs) and result.motion is :resting
  claim result.plan == :card(card.figures)

  wardrobe = Wardrobe.new(card.roses, card.thorns)
  App { dance: Dance.new(card.pairs), plan: :card(card.figures), wardrobe, texture }
}

// Returns a card of what's woven. A beat that's under way counts whole.
pub fn App.woven_card(self) -> Card {
  require @dance.has_begun()

  Card {
    pairs: @dance.pairs,
    roses: @wardrobe.ring_dyes(:rose, @dance.pairs),
    thorns: @wardrobe.ring_dyes(:thorn, @dance.pairs),
    figures: @dance.figures(),
  }
}

// Returns the figure of the next beat to begin, or the card's last if none is left.
pub fn App.next_figure(self) -> Figure { @plan.figure(@dance.beats.size, @dance.pairs) }

// Returns whether the dancers face forward at the end of a card.
pub fn App.is_finished(self) -> Bool {
  claim result == (is_at_end(@plan, @dance) and not @is_unwinding)

  not @is_unwinding and @plan.has_run_out(@dance)
}

fn App.reason_to_refuse(self, action: Action) -> Notice? {
  match action {
    :start_or_pause | :one_beat if @is_finished() => :card_ended
    :turn_around if not @dance.has_begun() => :nothing_to_unwind
    :encore if not @dance.has_begun() => :nothing_woven
    :add_pair | :remove_pair if @dance.has_begun() => :dance_has_begun
    :remove_pair if @dance.pairs == 1 => :last_pair
    :call(figure) if not figure.suits(@dance.pairs) => :basket_refused
    else => none
  }
}

pub fn App.act(edit self, action: Action) {
  // **What's woven stays woven,** and nobody joins or leaves in the middle of a dance.
  claim if old @dance.now > 0 and action is not :new_dance | :encore { @dance == old @dance }
  claim if old @dance.now == 0 or action is :new_dance | :encore { @dance.now == 0 }

  // The rest say what becomes of each field, so an action does its job and nothing else.
  claim @dance.pairs == match action {
    :add_pair if old @dance.now == 0 => old @dance.pairs + 1
    :remove_pair if old @dance.now == 0 => max(old @dance.pairs - 1, 1)
    else => old @dance.pairs
  }

  claim @notice == match action {
    :start_or_pause | :one_beat if (old self).is_finished() => some(Notice.card_ended)
    :turn_around if old @dance.now == 0 => some(Notice.nothing_to_unwind)
    :encore if old @dance.now == 0 => some(Notice.nothing_woven)
    :add_pair | :remove_pair if old @dance.now > 0 => some(Notice.dance_has_begun)
    :remove_pair if old @dance.pairs == 1 => some(Notice.last_pair)
    :add_pair | :remove_pair if (old @plan).has_basket() and @dance.pairs % 2 == 1 =>
      some(Notice.basket_replaced)
    :call(:basket) if @dance.pairs % 2 == 1 => some(Notice.basket_refused)
    else => none
  }

  claim match action {
    :start_or_pause | :one_beat | :turn_around if @is_finished() => @motion is :resting
    :start_or_pause => @motion == if old @motion is :dancing { :resting } else { :dancing }
    :one_beat => @motion is :to_end_of_beat
    :new_dance => @motion is :resting
    :encore if old @dance.now > 0 => @motion is :resting
    else => @motion == old @motion
  }

  claim @is_unwinding == match action {
    :turn_around => old @dance.now > 0 and not old @is_unwinding
    :new_dance | :encore => false
    else => old @is_unwinding
  }

  claim match action {
    :faster => is_next_faster(@pace, old @pace) or (@pace == old @pace and @pace is :whirling)
    :slower => is_next_faster(old @pace, @pace) or (@pace == old @pace and @pace is :stately)
    else => @pace == old @pace
  }

  claim match action {
    :call(:basket) if @dance.pairs % 2 == 1 => @plan == old @plan
    :call(figure) => @plan == :called(figure)
    :add_pair | :remove_pair if old @dance.now == 0 and old @plan is :called(:basket) =>
      @plan == :called(:over_two)
    :encore if old @dance.now > 0 => @plan is :card(figures) and (old @dance).has_figures(figures)
    else => @plan == old @plan
  }

  claim (@texture != old @texture) == (action is :switch_texture)
  claim (@scale != old @scale) == (action is :switch_scale)

  // **The view is only a view.** That also covers any field that's added later.
  claim if action is :switch_scale {
    identical(self, App { ..old self, scale: @scale, notice: none })
  }

  claim match action {
    :pick(way) => @picked == neighbor(@dance, old @picked, way) and @picked != old @picked
    :remove_pair if old @picked.number == @dance.pairs => @picked
      == Dancer { ..old @picked, number: @dance.pairs - 1 }
    else => @picked == old @picked
  }

  claim match action {
    :recolor(way) => dyes.is_recolored(old @wardrobe, @wardrobe, @picked, way.step)
    :recolor_ring => dyes.is_spread(old @wardrobe, @wardrobe, @picked, @dance.pairs)
    :next_palette => dyes.is_next_palette(old @wardrobe, @wardrobe)
    else => identical(@wardrobe, old @wardrobe)
  }

  @notice = @reason_to_refuse(action)
  if @notice is not none { return }
  match action {
    :start_or_pause => @motion = if @motion is :dancing { :resting } else { :dancing }
    :one_beat => @motion = :to_end_of_beat
    :turn_around => {
      @is_unwinding = not @is_unwinding

      // Dancers who turn at a card's end rest there. This can't ask `is_finished`, since App's
      // methods need its claims to hold, and one says that finished dancers are already resting.
      if @plan.has_run_out(@dance) { @motion = :resting }
    }
    :faster => @pace = Pace.all[min(Int(@pace) + 1, Pace.all.size - 1)]
    :slower => @pace = Pace.all[max(Int(@pace) - 1, 0)]
    :call(figure) => @plan = :called(figure)
    :add_pair => @set_pairs(@dance.pairs + 1)
    :remove_pair => @set_pairs(@dance.pairs - 1)
    :pick(way) => @picked = neighbor(@dance, @picked, way)
    :recolor(way) => @wardrobe.recolor(@picked, way.step)
    :recolor_ring => @wardrobe.spread_dye(@picked, @dance.pairs)
    :next_palette => @wardrobe.next_palette()
    :switch_texture => @texture = if @texture is :satin { :threads } else { :satin }
    :switch_scale => @scale = if @scale is :usual { :squeezed } else { :usual }
    :new_dance => @clear_pole()
    :encore => {
      woven = @dance.figures()
      @clear_pole()
      @plan = :card(woven)
    }
  }
}

fn App.set_pairs(edit self, pairs: Pairs) {
  proved require not @dance.has_begun()

  @dance = Dance.new(pairs)
  @picked.number = min(@picked.number, pairs - 1)
  loses_basket = not Figure.basket.suits(pairs) and @plan.has_basket()
  @notice = if loses_basket { :basket_replaced } else { none }
  @plan.adapt_to(pairs)
}

fn App.clear_pole(edit self) {
  proved require @notice is none

  @dance = Dance.new(@dance.pairs)
  @motion = :resting
  @is_unwinding = false
}

// This is apart from `act`, since it's the one thing that the user can do to the disk.
pub fn App.save(edit self) {
  // The dancers carry on.
  claim identical(self, App { ..old self, notice: @notice })
  claim (@notice == some(Notice.nothing_woven)) == (@dance.now == 0)
  claim (@notice == some(Notice.too_many_pairs)) == (@dance.now > 0 and @dance.pairs > 1000)
  claim (@notice == some(Notice.too_many_beats))
    == (@dance.pairs <= 1000 and @dance.beats.size > 100_000)
  claim before card_files.save(card) { card == (old self).woven_card() }
  claim if @notice is some(:saved(number, _)) { card_files.save returned some(number) }
  claim if @notice is some(:saved(_, beats)) { beats == @dance.beats.size }

  @notice = if not @dance.has_begun() {
    :nothing_woven
  } else if @dance.pairs > cards.most_pairs {
    :too_many_pairs
  } else if @dance.beats.size > cards.most_beats {
    :too_many_beats
  } else if card_files.save(@woven_card()) is some(number) {
    :saved(number, @dance.beats.size)
  } else {
    :not_saved
  }
}

spec fn is_next_faster(fast: Pace, slow: Pace) -> Bool {
  slow.ticks_per_frame < fast.ticks_per_frame and every other: Pace {
    not (slow.ticks_per_frame < other.ticks_per_frame < fast.ticks_per_frame)
  }
}

// Returns the next dancer to the left or right on the unrolled pole, as they stand now.
fn neighbor(dance: Dance, dancer: Dancer, way: Way) -> Dancer {
  claim result.number < dance.pairs and result != dancer

  in_line = places.dancers(dance).sorted_by(other => places.bearing(dance, other, dance.now))
  index = in_line.find(dancer) else panic("the picked dancer is in the dance")
  in_line[(index + way.step).floor_mod(in_line.size)]
}

// Moves the dancers on by one frame's worth of ticks.
pub fn App.advance(edit self) {
  // Dancing on only adds to the record, and unwinding only takes from its end.
  claim @dance.pairs == old @dance.pairs
  claim if old @is_unwinding {
    @dance.now <= old @dance.now and @dance.beats.is_prefix_of(old @dance.beats)
  } else {
    @dance.now >= old @dance.now and (old @dance.beats).is_prefix_of(@dance.beats)
  }

  // The dancers go as far as they're due to, and each beat that they begin is of the called figure.
  // The claim on App says what a card's beats are.
  claim @dance.now == old @dance.now + ticks_due(old self) * if old @is_unwinding { -1 } else { 1 }
  claim if @plan is :called(figure) {
    every index in (old @dance.beats).size..@dance.beats.size {
      @dance.beats[index].figure == figure
    }
  }

  // They stop by themselves at the bare pole, or at the end of a card or a single beat, and
  // nowhere else.
  claim @is_unwinding == (old @is_unwinding and @dance.now > 0)
  claim if @dance.now == 0
      or @is_finished()
      or (old @motion is :to_end_of_beat and @dance.is_between_beats()) {
    @motion is :resting
  } else {
    @motion == old @motion
  }

  claim @notice == if (@dance.now > 0) == (old @dance.now > 0) { old @notice } else { none }
  claim identical(self, App {
    ..old self,
    dance: @dance,
    motion: @motion,
    is_unwinding: @is_unwinding,
    notice: @notice,
  })

  for done in 0..@pace.ticks_per_frame {
    // They've gone a tick each time around, and rest only once they've gone as far as they're due.
    invariant @dance.now == old @dance.now + if old @is_unwinding { -done } else { done }
    invariant done <= ticks_due(old self)
    invariant done == @pace.ticks_per_frame
      or (@motion is :resting) == (done == ticks_due(old self))

    if @motion is :resting { return }
    @step()
  }
}

// Returns how many ticks the next frame should dance or unwind.
pub spec fn ticks_due(app: App) -> Int {
  now = app.dance.now
  left_in_beat = if app.is_unwinding {
    (now - 1).floor_mod(ticks_per_beat) + 1
  } else {
    ticks_per_beat - now % ticks_per_beat
  }

  wanted = match app.motion {
    :resting => 0
    :to_end_of_beat => min(app.pace.ticks_per_frame, left_in_beat)
    :dancing => app.pace.ticks_per_frame
  }

  if app.is_unwinding { return min(wanted, now) }
  if app.plan is :card(figures) { min(wanted, figures.size * ticks_per_beat - now) } else { wanted }
}

fn App.step(edit self) {
  proved require @motion is not :resting

  had_begun = @dance.has_begun()
  if @is_unwinding { @dance.step_back() } else { @dance.step_forward(@next_figure()) }
  if @dance.has_begun() != had_begun { @notice = none }
  if @motion is :to_end_of_beat and @dance.is_between_beats() { @motion = :resting }
  if @plan.has_run_out(@dance) { @motion = :resting }
  if not @dance.has_begun() {
    @motion = :resting
    @is_unwinding = false
  }
}
