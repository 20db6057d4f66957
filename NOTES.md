# Notes

## Rules that must always hold
1. **Outside is on top.** Where two ribbons cross, the one that shows belongs to the dancer who passed on the outside.
2. **Nobody collides.** Two dancers who pass are never on the same spot, and nobody jumps, even when the figure changes.
3. **No ribbon breaks.** Each ribbon follows its dancer, and one that leaves an edge of the unrolled pole carries on from the other.
4. **Backward undoes forward.** Dancing backward gives back exactly the plait and the places that there were before, through any changes of figure.
5. **What's woven stays woven.** Only unwinding, or starting a new dance, takes a crossing away. Nobody joins or leaves in the middle of a dance.
6. **A figure is what it's called.** For as long as a figure lasts, every dancer of both rings goes over and under as its name says, with any number of pairs that it's danced with. "Over three, under one" is named for the roses, so the thorns go under three and over one. A ring that stands still doesn't move, except that one that was weaving may take half a beat to step into the middle lane.
7. **No odd basket.** Whatever keys are pressed, in any order and however fast, no beat of the basket is danced with an odd number of pairs, even one pair.
8. **The status line is true.** A message there is true for as long as it's shown.

## Other rules
- The pole is cut open at the top of the view from above, and is seen from outside, so the roses' ribbons run down to the right.
- Figures keep time from the dance's first beat, and not from the call. So the first run of overs or unders after a call may be longer or shorter than the rest.
- In the view from above, a ring that stands keeps its cells, and it's the passing dancer who's drawn aside. The marks below the pole are seen from outside, so there the outside dancer of a pass hides the inside one.
- Ribbons that touch, but whose dancers haven't begun that pass, lie side by side.
- Reversing doesn't start or pause the dancers. Unwinding stops at the bare pole, where they rest and face forward again.
- Dancing forward after unwinding dances the figure that was called last, and doesn't replay what was unwound.
- Space during a single beat dances on, and doesn't pause.
- The status line names the figure that's being woven or unwound. A refusal, or the message that the basket was replaced, takes its place until the next action, or until the dance begins or is all unwound. The list marks the one that was called last, and is hidden on a short screen.
- With an odd number of pairs, calling the basket is refused, before a dance or during one: "The basket needs an even number of pairs." The figure that was called before stays called, and the dancers carry on.
- If the basket is called and a pair joins or leaves, "Over two, under two" is called in its place: "No basket with odd pairs: over two instead." The basket doesn't come back until it's called again. A `+` or `-` that's refused leaves it called.
- A dance starts with six pairs, and needs at least one. There's no upper limit, but the screen says when it's too narrow to show every ribbon.
- Pairs may join or leave whenever nothing is woven, also after unwinding to the bare pole.
- While nothing is woven and the pole has just two columns for each pair, the status line says "Widen the window to see the weave." in place of "Press space to dance". It follows the number of pairs and the window's size at once. A refusal, or the message that the basket was replaced, comes first. They can still dance.
- Once the weaving is three quarters of the way down, the pole scrolls. All of the dance is kept, and can be unwound.
- Recoloring changes a whole ribbon, including what's woven, and isn't undone by unwinding. A new dance keeps the colors, the pace and the figure. A new palette replaces colors that were chosen by hand.
- A pair that's added wears the palette's colors, or those that it had when it left, even if its ring has been given one color.
- It starts in threads if the terminal has fewer than 256 colors, or NO_COLOR is set. With 16 colors, the bare pole and the gaps between threads are black.
