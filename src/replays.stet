// **A saved dance comes back.** App.act's claims say that an encore follows a card of the woven
// figures, and App's that every beat keeps in step with it. These lemmas go on from there.
import ./app { App }
import ./dance { Dance, ticks_per_beat }
import ./places { Dancer }

// Following the card that's saved starts with the same pairs in the same colors, and with the woven
// figures to dance.
pub proof fn card_has_the_whole_dance(saved: App, dancer: Dancer) {
  require saved.dance.has_begun(), dancer.number < saved.dance.pairs

  spec opened = App.following(saved.woven_card())

  claim opened.dance.pairs == saved.dance.pairs
  claim opened.wardrobe.dye(dancer) == saved.wardrobe.dye(dancer)
  claim opened.plan is :card(figures) and saved.dance.has_figures(figures)
}

// However the same pairs got to the end of such a card, they've danced the saved dance, with its
// last beat finished.
pub proof fn finished_card_is_the_saved_dance(saved: Dance, app: App) {
  require app.plan is :card(figures) and saved.has_figures(figures)
  require app.dance.pairs == saved.pairs, app.is_finished()

  claim app.dance.beats == saved.beats and app.dance.continues(saved)
  claim app.dance.now == saved.now.ceil_div(ticks_per_beat) * ticks_per_beat

  figures_decide_beats(saved, app.dance, saved.beats.size)
}

proof fn figures_decide_beats(a: Dance, b: Dance, count: Size) {
  require count <= a.beats.size, count <= b.beats.size
  require every index in 0..count { a.beats[index].figure == b.beats[index].figure }

  claim a.beats[..count] == b.beats[..count]

  if count > 0 { figures_decide_beats(a, b, count - 1) }
}
