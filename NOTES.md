# Notes

## Open questions
- SPEC.md doesn't say what is danced when the dancers go forward again after unwinding. Here it's the figure that was called last, and not a replay of what was unwound.
- "Before a dance" is taken to mean whenever nothing is woven, so pairs can also join after a dance has been unwound to its start.

## Rules that must always hold
1. **Outside is on top.** Where two ribbons cross, the one that shows belongs to the dancer who passed on the outside.
2. **Nobody collides.** Two dancers who pass are never on the same spot, and nobody jumps, even when the figure changes.
3. **No ribbon breaks.** Each ribbon follows its dancer, and one that leaves an edge of the unrolled pole carries on from the other.
4. **Backward undoes forward.** Dancing backward gives back exactly the plait and the places that there were before, through any changes of figure.
5. **What's woven stays woven.** Only unwinding, or starting a new dance, takes a crossing away. Nobody joins or leaves in the middle of a dance.
6. **A figure is what it's called.** In "over two, under two", every dancer goes over two and under two, and a ring that stands still doesn't move.
