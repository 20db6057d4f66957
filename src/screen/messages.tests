// What several tests expect the screen to say. The words are written out here, and not taken from
// the view, so that a slip there fails a test.

// On the status line.
pub const basket_refused = "The basket needs an even number of pairs."
pub const basket_replaced = "No basket with odd pairs: over two instead."
pub const card_ended = "The card has ended: call a figure to go on."
pub const may_finished = "Finished · beat 12/12 · Basket, in couples"
pub const too_many_pairs = "Not saved: a card holds 1,000 pairs at most."
pub const weave_hidden = "Widen the window to see the weave."

// On the line below the marks.
pub const as_usual = "● rose 1 is scarlet · Festival palette"
pub const asks_to_stretch = "● rose 1 is scarlet · stretch to see the weave"
pub const asks_to_widen = "● rose 1 is scarlet · widen to see the weave"
