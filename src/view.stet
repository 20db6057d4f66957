// What the screen shows, and what each key does.
import extra/term_ui as ui
import extra/tui { Frame, Key, Run, Style }
import ./app { Action, App, Notice, frame_time }
import ./card_files
import ./cards
import ./figures { Figure }
import ./green
import ./hints { Hint }
import ./ink
import ./layout { Scale }
import ./pole

// The side panel's share of the screen, which leaves 48 of 80 columns for the pole.
const side_percent: u8 = 39

// On a short screen, the list of figures gives way to the dancers.
const fewest_green_rows = 9

const muted = Style { dim: true }
const strong = Style { bold: true }
const alert = Style { color: :yellow, bold: true }

fn key_help(scale: Scale) -> List<(Text, Text)> {
  [
    ("space", "dance/pause"),
    ("r", "reverse"),
    (".", "beat"),
    ("↑↓", "pace"),
    ("+-", "pairs"),
    ("n", "new"),
    ("e", "encore"),
    ("q", "quit"),
    ("1-{Figure.all.size}", "figure"),
    ("←→", "pick"),
    ("c/C", "color"),
    ("a", "ring"),
    ("p", "palette"),
    ("t", "texture"),
    ("v", if scale is :usual { "squeeze" } else { "stretch" }),
    ("s", "save"),
  ]
}

table action_for(key: Key) -> Action? {
  :char(' ')               => :start_or_pause
  :char('.')               => :one_beat
  :char('r')               => :turn_around
  :up                      => :faster
  :down                    => :slower
  :char('+') or :char('=') => :add_pair
  :char('-')               => :remove_pair
  :char('n')               => :new_dance
  :char('e')               => :encore
  :char('t')               => :switch_texture
  :char('v')               => :switch_scale
  :left                    => :pick(:previous)
  :right                   => :pick(:next)
  :char('c')               => :recolor(:next)
  :char('C')               => :recolor(:previous)
  :char('a')               => :recolor_ring
  :char('p')               => :next_palette
  else                     => none
}

// This runs again after every key or timer, so the state changes only inside a handler.
// `can_shade` says whether the terminal has at least 256 colors.
pub fn show(edit state: App, can_shade: Bool) {
  handle_keys(edit state)
  if state.motion is not :resting and ui.every("dance", frame_time) { state.advance() }

  ui.row(height: :fill, gap: 2, () => {
    ui.column(width: :percent(side_percent), () => side_panel(state))
    ui.column(width: :fill, () => {
      ui.with_size(height: :fit, (columns, _) => status_line(state, columns))
      pole_panel(state, can_shade)
    })
  })

  help_lines(state.scale)
}

fn handle_keys(edit state: App) {
  if ui.is_pressed(:char('q')) { ui.quit() }
  if ui.is_pressed(:char('s')) { state.save() }
  ui.on_event(event => {
    :key(key, :plain) = event else return false
    action = action_for(key) else figure_call(key) else return false
    state.act(action)
    true
  })
}

fn figure_call(key: Key) -> Action? {
  :char(char) = key else return none
  :call(try Figure.from_key(char))
}

fn status_line(state: App, pole_room: Size) {
  if state.notice is some(notice) {
    return ui.label(notice_text(notice, state.dance.beats.size), style: alert)
  }

  if not state.dance.has_begun() and layout.hides_weave(state.dance, pole_room) {
    return ui.label("Widen the window to see the weave.", style: alert)
  }

  beat = state.dance.beats.last() else return ui.label("Press space to dance", style: strong)
  doing = match (state.motion, state.is_unwinding) {
    (:resting, false) => if state.is_finished() { "Finished" } else { "Paused" }
    (:resting, true) => "Reversed"
    (_, false) => "Weaving"
    (_, true) => "Unwinding"
  }

  out_of = if state.plan is :card(figures) { "/{figures.size}" } else { "" }
  details = " · beat {state.dance.beats.size}{out_of} · {beat.figure.title}"
  ui.styled_text([Run { text: doing, style: strong }, Run { text: details }], wraps: false)
}

fn notice_text(notice: Notice, beats_begun: Size) -> Text {
  match notice {
    :nothing_to_unwind => "There's nothing to unwind yet."
    :nothing_woven => "Nothing is woven yet."
    :dance_has_begun => "Pairs change before a dance: n starts anew."
    :last_pair => "It takes two to dance."
    :basket_refused => "The basket needs an even number of pairs."
    :basket_replaced => "No basket with odd pairs: over two instead."
    :card_ended => "The card has ended: call a figure to go on."
    :saved(number, beats) if beats < beats_begun =>
      "Saved only {beats} of {beats_begun} beats as {card_files.name(number)}."
    :saved(number, _) => "Saved as {card_files.name(number)}."
    :too_many_pairs => "Not saved: a card holds {cards.most_pairs.with_commas()} pairs at most."
    :too_many_beats => "Not saved: a card holds {cards.most_beats.with_commas()} beats at most."
    :not_saved => "Couldn't save the dance."
  }
}

fn pole_panel(state: App, can_shade: Bool) {
  // The hint has to be about the very frame that was painted. Only the canvas's closure is told its
  // size, and the hint's line lies outside the canvas, so these carry the size out.
  var room: Size = 0, frame_rows: Size = 0
  ui.canvas((edit frame) => {
    (room, frame_rows) = (frame.columns, frame.rows)
    pole.draw(
      edit frame,
      state.dance,
      state.wardrobe,
      state.picked,
      state.texture,
      state.scale,
      can_shade,
    )
  })

  ribbon_line(state, hints.hint(state.dance, room, frame_rows, state.texture, state.scale), room)
}

fn ribbon_line(state: App, hint: Hint?, room: Size) {
  picked = state.picked
  dye = state.wardrobe.dye(picked)
  ending = match hint {
    some(shown) => Run { text: hint_text(shown), style: alert }
    none => Run { text: "{state.wardrobe.palette.title} palette", style: muted }
  }

  var runs: List<Run> = [
    Run { text: ink.mark(picked.ring), style: ink.mark_style(state.wardrobe, picked, picked) },
    Run { text: " {picked.ring.name} {picked.number + 1} is {dye.name}" },
    Run { text: " · ", style: muted },
    ending,
  ]

  if hint is not none and runs.sum(run => run.text.char_count()) > room { runs = [ending] }
  ui.styled_text(runs, wraps: false)
}

fn hint_text(hint: Hint) -> Text {
  match hint {
    :beats_out_of_sight(count) => "{count.with_noun("beat")} out of sight"
    :too_narrow => "widen to see the weave"
    :too_squeezed => "stretch to see the weave"
  }
}

fn side_panel(state: App) {
  ui.with_size((_, rows) => {
    ui.canvas((edit frame) => {
      label_corners(edit frame, state)
      green.draw(edit frame, state.dance, state.wardrobe, state.picked)
    })

    if rows >= Figure.all.size + fewest_green_rows { figure_menu(state) }
  })
}

// The circle leaves its corners free.
fn label_corners(edit frame: Frame, state: App) {
  pairs = state.dance.pairs.with_noun("pair", "pairs")
  for (row, left, right) in [(0, "● roses", "thorns ◆"), (frame.rows - 1, pairs, state.pace.name)] {
    if left.char_count() + right.char_count() < frame.columns {
      frame.put(0, row, left, muted)
      frame.put(frame.columns - right.char_count(), row, right, muted)
    }
  }
}

fn figure_menu(state: App) {
  for figure in Figure.all {
    is_next = figure == state.next_figure()
    mark = if is_next { "▸" } else { " " }
    ui.label("{mark}{figure.key()} {figure.title}", style: if is_next { strong } else { muted })
  }
}

// No-break spaces keep each key on the same line as its meaning.
fn help_lines(scale: Scale) {
  ui.styled_text(key_help(scale).flat_map(((keys, meaning)) => [
    Run { text: keys, style: strong },
    Run { text: " {meaning}".replace(" ", "\u{a0}") + "  ", style: muted },
  ]))
}
