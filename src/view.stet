// What the screen shows, and what each key does.
import extra/term_ui as ui
import extra/tui { Key, Run, Style }
import ./app { Action, App, frame_time }
import ./figures { Figure }
import ./pole

// The side panel's share of the screen, which leaves 48 of 80 columns for the pole.
const side_percent: u8 = 38

const muted = Style { dim: true }
const strong = Style { bold: true }
const alert = Style { color: :yellow, bold: true }

const key_help: List<(Text, Text)> = [
  ("space", "dance/pause"),
  ("r", "reverse"),
  (".", "one beat"),
  ("↑↓", "pace"),
  ("+-", "pairs"),
  ("n", "new dance"),
  ("q", "quit"),
]

table action_for(key: Key) -> Action? {
  :char(' ')               => :start_or_pause
  :char('.')               => :one_beat
  :char('r')               => :turn_around
  :up                      => :faster
  :down                    => :slower
  :char('+') or :char('=') => :add_pair
  :char('-')               => :remove_pair
  :char('n')               => :new_dance
  else                     => none
}

// This runs again after every key or timer, so the state changes only inside a handler.
pub fn show(edit state: App) {
  handle_keys(edit state)
  if state.motion is not :resting and ui.every("dance", frame_time) { state.advance() }

  ui.row(height: :fill, gap: 2, () => {
    ui.column(width: :percent(side_percent), () => figure_menu(state))
    ui.column(width: :fill, () => {
      status_line(state)
      ui.canvas((edit frame) => pole.draw(edit frame, state.dance, state.wardrobe))
    })
  })

  help_lines()
}

fn handle_keys(edit state: App) {
  if ui.is_pressed(:char('q')) { ui.quit() }
  ui.on_event(event => {
    :key(key, :plain) = event else return false
    action = action_for(key) else figure_call(key) else return false
    state.act(action)
    true
  })
}

// The figures are numbered from 1.
fn figure_call(key: Key) -> Action? {
  :char(char) = key else return none
  :call(try Figure.all.get(Int(try char.to_digit(10)) - 1))
}

fn status_line(state: App) {
  if state.refusal is some(refusal) { return ui.label(refusal.message, style: alert) }
  beat = state.dance.beats.last() else return ui.label("Press space to dance", style: strong)
  doing = match (state.motion, state.is_unwinding) {
    (:resting, false) => "Paused"
    (:resting, true) => "Paused, reversed"
    (_, false) => "Weaving"
    (_, true) => "Unwinding"
  }

  details = " · beat {state.dance.beats.size} · {beat.figure.title}"
  ui.styled_text([Run { text: doing, style: strong }, Run { text: details }], wraps: false)
}

fn figure_menu(state: App) {
  for index, figure in Figure.all {
    is_called = figure == state.called
    mark = if is_called { "▸" } else { " " }
    ui.label("{mark}{index + 1} {figure.title}", style: if is_called { strong } else { muted })
  }
}

// No-break spaces keep each key on the same line as its meaning.
fn help_lines() {
  ui.styled_text(key_help.flat_map(((keys, meaning)) => [
    Run { text: keys, style: strong },
    Run { text: " {meaning}".replace(" ", "\u{a0}") + "  ", style: muted },
  ]))
}
