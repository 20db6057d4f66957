# Notes

## Rules that must always hold
1. **Outside is on top.** Where two ribbons cross, the one that shows belongs to the dancer who passed on the outside.
2. **Nobody collides.** Two dancers who pass are never on the same spot, and nobody jumps, even when the figure changes.
3. **No ribbon breaks.** Each ribbon follows its dancer, and one that leaves an edge of the unrolled pole carries on from the other.
4. **Backward undoes forward.** Dancing backward gives back exactly the plait and the places that there were before, through any changes of figure.
5. **What's woven stays woven.** Only unwinding, or starting a new dance or an encore, takes a crossing away. Nobody joins or leaves in the middle of a dance.
6. **A figure is what it's called.** For as long as a figure lasts, every dancer of both rings goes over and under as its name says, with any number of pairs that it's danced with. "Over three, under one" is named for the roses, so the thorns go under three and over one. A ring that stands still doesn't move, except that one that was weaving may take half a beat to step into the middle lane.
7. **No odd basket.** Whatever keys are pressed, in any order and however fast, no beat of the basket is danced with an odd number of pairs, even one pair.
8. **The status line is true.** A message there is true for as long as it's shown.
9. **A saved dance comes back.** A saved card always opens. Danced to its end, it gives exactly the pole that was saved, with its last beat finished: every crossing and every color. So does an encore.
10. **In step with the card.** While a card is followed, no keys, pace or unwinding put a beat out of step with it, or dance past its end.
11. **Saving harms nothing.** It never changes a file that's already there.
12. **The view is only a view.** `v` changes nothing in the dance. Back in the usual view, the pole is exactly as if it had never been pressed.
13. **The latest beat is in sight,** in either view, if the pole has a row to show it in.
14. **"Saved as" means all of it.** The screen says so only while that file has every beat on the pole.
15. **No beat goes missing unsaid.** In the squeezed view, every beat is in sight, or the hint says exactly how many aren't, if the window has room for it.
16. **A hint is true** for as long as it's shown, and changes nothing in the dance or on the pole.

## Other rules
- The pole is cut open at the top of the view from above, and is seen from outside, so the roses' ribbons run down to the right.
- Figures keep time from the dance's first beat, and not from the call. So the first run of overs or unders after a call may be longer or shorter than the rest.
- In the view from above, a ring that stands keeps its cells, and it's the passing dancer who's drawn aside. The marks below the pole are seen from outside, so there the outside dancer of a pass hides the inside one.
- Ribbons that touch, but whose dancers haven't begun that pass, lie side by side.
- Reversing doesn't start or pause the dancers. Unwinding stops at the bare pole, where they rest and face forward again. Dancers who turn forward at a card's end rest there too.
- Dancing forward after unwinding dances the figure that was called last, or the card's, and doesn't replay what was unwound.
- Space during a single beat dances on, and doesn't pause.
- The status line names the figure that's being woven or unwound. A refusal, a message about saving, or the message that the basket was replaced, takes its place until the next action, or until the dance begins or is all unwound. It says "Reversed" while the dancers rest facing backward. The list marks the figure that was called last, or the card's next, and is hidden on a short screen.
- With an odd number of pairs, calling the basket is refused, before a dance or during one: "The basket needs an even number of pairs." The figure that was called before stays called, and the dancers carry on.
- If the basket is called and a pair joins or leaves, "Over two, under two" is called in its place: "No basket with odd pairs: over two instead." The basket doesn't come back until it's called again. A `+` or `-` that's refused leaves it called.
- A dance starts with six pairs unless a card says otherwise, and needs at least one. There's no upper limit, but the screen says when it's too narrow to show every ribbon.
- Pairs may join or leave whenever nothing is woven, also after unwinding to the bare pole.
- While nothing is woven and the pole has just two columns for each pair, the status line says "Widen the window to see the weave." in place of "Press space to dance". It follows the number of pairs and the window's size at once. A refusal, or the message that the basket was replaced, comes first. They can still dance.
- In the usual view, the pole scrolls once the weaving is three quarters of the way down, but never past the latest beat. All of the dance is kept, and can be unwound.
- In the squeezed view, every beat that has begun gets the same whole number of half-rows: the most that fit in the pole's rows, and no more than usual. Beats are never shorter than half a row in satin, or a row in threads, since they would then share cells and break rule 1. A dance that's too long to fit shows its latest beats, with the last at the bottom. The fit follows the dance, the window's size and the texture at once.
- `v` works at any time and counts as an action, as `t` does, so it clears a message from the status line. The view lasts through `n` and `e`, starts as the usual one, and isn't saved on a card.
- The key help names every key in two lines at 80 columns. It says "v squeeze" in the usual view, and "v stretch" in the squeezed one.
- Recoloring changes a whole ribbon, including what's woven, and isn't undone by unwinding. A new dance keeps the colors, the pace and the figure or the card. A new palette replaces colors that were chosen by hand or by a card.
- A pair that's added wears the card's or the palette's colors, or those that it had when it left, even if its ring has been given one color.
- It starts in threads if the terminal has fewer than 256 colors, or NO_COLOR is set. With 16 colors, the bare pole and the gaps between threads are black.

## Hints
- A hint takes the place of the palette's name on the line below the marks, in the style of the status line's warnings. If that line would then be too long, the hint has it to itself, and is cut short with an ellipsis if it still doesn't fit.
- Hints follow the dance, the view, the texture and the window's size at once, and no key dismisses one that still applies.
- Whenever the squeezed view leaves beats out, the hint counts them: "1 beat out of sight", "1,200 beats out of sight". On a pole with no rows, that's all of them. The usual view gives no count.
- While beats are half a row tall and each pair has at least three columns, it's "stretch to see the weave".
- While anything is woven and each pair has just two columns, it's "widen to see the weave", in either view.
- There's one hint at a time, and the count comes first. With fewer than two columns for a pair, the count is the only one.

## Dance cards
- A card's words are in lower case, and its numbers are plain digits. A tab counts as a space, a comment may be indented and in any encoding, and a byte-order mark is ignored. A `#` later in a line doesn't start a comment.
- A `roses` or `thorns` line needs at least one color. It may have more than there are pairs, and those wait for pairs who join.
- A bad or unreadable card is refused before the screen changes, with exit status 1 and one line on standard error. A card with no figure is refused with no line number.
- With a card's colors, the line below the pole still names the Festival palette, as it does after recoloring by hand, and `p` goes on to the next one.
- While a card is followed, the list marks the figure of the next beat to begin, or the card's last if none is left. The status line counts "beat 5/12", and is cut short if it doesn't fit.
- The dancers stop at the card's end, where "Finished" replaces "Paused". Unless they're reversed, space and `.` are refused there: "The card has ended: call a figure to go on."
- A call that isn't refused sets the card aside for good, and doesn't start the dancers. `n` doesn't bring the card back.
- `+` and `-` keep the card. While the pairs are odd, its baskets are danced, marked and saved as over two. The key that makes them odd says so if the card has a basket. With even pairs they're baskets again.
- `s` saves the pairs, their colors and the woven beats, and a beat that's under way counts whole. The file is maypole-N.txt in the current folder, with the lowest N from 1 that no file, folder or link has. If it can't be written, no file is left: "Couldn't save the dance." If the whole file is in place and the disk only fails to sync its folder, it counts as saved.
- A dance that exceeds a file's limits leaves no file either: "Not saved: a card holds 1,000 pairs at most." or "Not saved: a card holds 100,000 beats at most." If both apply, it gives the pairs. The second stays up if the dancers unwind to within the limit, since the dance still isn't saved.
- As soon as a beat begins that isn't in the file, "Saved as maypole-1.txt." becomes "Saved only 3 of 4 beats as maypole-1.txt." The second number is the beats that have begun, and follows the dance. Both are plain digits, as in "beat 1200". Unwinding leaves the message as it is.
- `e` starts anew as `n` does, following a card of the beats that `s` would save. The limits of 1,000 pairs and 100,000 beats are only on files, so an encore may exceed them.
- With nothing woven, `s` and `e` are refused: "Nothing is woven yet."
