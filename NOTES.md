# Notes

## Rules that must always hold
1. **Outside is on top.** Where two ribbons cross, the one that shows belongs to the dancer who passed on the outside.
2. **Nobody collides.** Two dancers who pass are never on the same spot, and nobody jumps, even when the figure changes.
3. **No ribbon breaks.** Each ribbon follows its dancer, and one that leaves an edge of the unrolled pole carries on from the other.
4. **Backward undoes forward.** Dancing backward gives back exactly the plait and the places that there were before, through any changes of figure.
5. **What's woven stays woven.** Only unwinding, or starting a new dance or an encore, takes a crossing away. Nobody joins or leaves in the middle of a dance.
6. **A figure is what it's called.** For as long as a figure lasts, every dancer of both rings goes over and under as its name says, with any number of pairs that it's danced with. "Over three, under one" is named for the roses, so the thorns go under three and over one. A ring that stands still doesn't move, except that one that was weaving may take half a beat to step into the middle lane.
7. **No odd basket.** Whatever keys are pressed, in any order and however fast, no beat of the basket is danced with an odd number of pairs, even one pair. While they're odd, a call for it is refused ("The basket needs an even number of pairs."), and a basket that was already planned is danced, marked and saved as over two. The key that makes them odd says so, if a basket is called or on the card: "No basket with odd pairs: over two instead." With even pairs, a card's baskets come back, but a called one has to be called again.
8. **The screen tells the truth.** A message or a hint is true for as long as it's shown. "Saved as" means all of it: that file has every beat on the pole.
9. **A saved dance comes back.** A saved card always opens. Danced to its end, it gives exactly the pole that was saved, with its last beat finished: every crossing and every color. So does an encore.
10. **In step with the card.** While a card is followed, no keys, pace or unwinding put a beat out of step with it, or dance past its end.
11. **Saving harms nothing.** It never changes a file that's already there.
12. **The view is only a view.** Neither `v` nor a hint changes anything in the dance, and a hint changes nothing on the pole. Back in the usual view, the pole is exactly as if `v` had never been pressed.
13. **The latest beat is in sight,** in either view, if the pole has a row to show it in.
14. **No beat goes missing unsaid.** In the squeezed view, every beat is in sight, or the hint says exactly how many aren't, if the window has room for it.

## Other rules
These are the ones that neither SPEC.md nor README.md gives.

### Dancing
- Figures keep time from the dance's first beat, and not from the call. So the first run of overs or unders after a call may be longer or shorter than the rest.
- Reversing or calling a figure doesn't start or pause the dancers. Unwinding stops at the bare pole, where they rest and face forward again. Dancers who turn forward at a card's end rest there too.
- Dancing forward after unwinding dances the figure that was called last, or the card's, and doesn't replay what was unwound.
- Space during a single beat dances on, and doesn't pause.
- Pairs may join or leave whenever nothing is woven, also after unwinding to the bare pole. A dance needs at least one, and has no upper limit. The limits on pairs and beats are only on files, so an encore may exceed them.
- A new dance or an encore keeps the colors and the pace. A new dance also keeps the figure or the card, but doesn't bring back a card that was set aside.
- A key that's refused only gives its reason, and the dancers carry on. `s` and `e` are refused on a bare pole: "Nothing is woven yet." Unless the dancers are reversed, space and `.` are refused at a card's end: "The card has ended: call a figure to go on."

### Colors
- Recoloring changes a whole ribbon, including what's woven, and isn't undone by unwinding.
- Colors that were chosen by hand or by a card are worn over the current palette, which is Festival at first and is still named below the marks. The next palette replaces them.
- A pair that's added wears the card's or the palette's colors, or those that it had when it left, even if its ring has been given one color.
- With 16 colors, the bare pole and the gaps between threads are black.

### The pictures
- The pole is cut open at the top of the view from above, and is seen from outside, so the roses' ribbons run down to the right. In the marks below it, the outside dancer of a pass hides the inside one.
- In the view from above, a ring that stands keeps its cells, and it's the passing dancer who's drawn aside.
- Ribbons that touch, but whose dancers haven't begun that pass, lie side by side.
- The program starts in the usual view, where the pole scrolls once the weaving is three quarters of the way down. What has scrolled away can still be unwound.
- In the squeezed view, every beat that has begun is equally tall, and a dance that's too long to fit has its last beat at the bottom.

### The words on the screen
- The status line names the figure that's being woven or unwound. While a card is followed it counts "beat 5/12", and at the card's end "Finished" replaces "Paused". It says "Reversed" while the dancers rest facing backward.
- A refusal, a message about saving, or the message that the basket was replaced, takes the status line ahead of all else. It lasts until the next action, even `t` or `v`, or until the dance begins or is all unwound.
- "Saved only" appears as soon as a beat begins that isn't in the file, and its second number follows the dance.
- A save that leaves no file gives the first reason that applies: "Not saved: a card holds 1,000 pairs at most.", "Not saved: a card holds 100,000 beats at most." or "Couldn't save the dance."
- The fit of the squeezed view, the hints and the request to widen the window follow the dance, the texture and the window's size at once. No key dismisses a hint that still applies.
- A hint has the style of the status line's warnings. If its line would be too long, the hint has it to itself, and is cut short with an ellipsis if it still doesn't fit.
- The count of beats out of sight has commas, as in "1,200 beats". The status line's counts of beats are plain digits.
- The list of figures marks the one that was called last, or the card's next, or the card's last if none is left. It's hidden on a short screen.
- The key help names every key in two lines at 80 columns. It says "v squeeze" in the usual view, and "v stretch" in the squeezed one.

### Cards' files
- A card's words are in lower case, and its numbers are plain digits. A tab counts as a space, a comment may be indented and in any encoding, and a byte-order mark is ignored. A `#` later in a line doesn't start a comment.
- A `roses` or `thorns` line needs at least one color. It may have more than there are pairs, and those wait for pairs who join.
- A bad or unreadable card is refused before the screen changes, with exit status 1 and one line on standard error. A card with no figure is refused with no line number.
- A save takes the lowest number from 1 that no file, folder or link has. If it can't be written, no file is left. If the whole file is in place and the disk only fails to sync its folder, it counts as saved.
