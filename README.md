# Maypole Ribbon Weaver

Two rings of dancers circle a maypole, the roses (●) counterclockwise and the thorns (◆) clockwise. The left of the terminal shows them from above. The right shows the pole unrolled flat, where their ribbons plait downward as they pass.

    stet build
    tmp/main

It looks best at 80 by 24 or larger, with 256 colors or more. For a first dance, press space, then `2`, then `3`, and then `r` to watch it all come undone.

| Key | What it does |
|-|-|
| space | Dance, or pause |
| `r` | Reverse, which unwinds the plait. Again to go forward |
| `.` | Dance to the end of one beat, and pause |
| ↑ ↓ | Faster, slower |
| `+` `-` | Add or remove a pair of dancers, before a dance |
| `n` | Clear the pole for a new dance |
| `1` to `7` | Call a figure, which starts on the next beat |
| ← → | Pick a ribbon |
| `c` `C` | Give it the next or the previous color |
| `a` | Give its color to all of its ring |
| `p` | Next palette |
| `t` | Switch between satin and threads. Threads can be read without color |
| `q` | Quit |

| Figure | How it's danced |
|-|-|
| 1 Over one, under one | The plain weave |
| 2 Over two, under two | A herringbone |
| 3 Roses stand still | The thorns weave in and out of them, and the roses' ribbons run straight down |
| 4 Thorns stand still | The other way around |
| 5 Over three, under one | The roses go over three, so their ribbons cover most of the pole |
| 6 Basket, in couples | Over two and under two, with each couple taking the same path |
| 7 Barber's pole | The roses stay outside, and wrap the pole in a spiral |

## How many dancers fit
At 80 by 24, every dancer is in sight in the view from above with up to 24 pairs, which is also as many as the pole can show. At 60 by 20 that holds with up to 16 pairs. Dancers who are less than a cell apart are drawn side by side. In a larger crowd there may be no free cell nearby, and then one drops out of sight for a moment. That starts at about 50 pairs at 80 by 24, and 19 at 60 by 20.

## What's proved
These hold for any number of pairs and any sequence of figures.
- At the point on the cloth where two dancers met, the ribbon on top is that of the one who was farther from the pole (src/cloth.stet).
- Every point on a dancer's path has a ribbon on it, which is their own or one from the other ring. What would come next beyond one edge of the cloth is what lies at the other (src/cloth.stet).
- Two dancers who pass are at least a lane apart, and nobody jumps, even at a change of figure (src/places.stet).
- Any number of steps forward, and then as many back, gives exactly the dance that there was before (src/dance.stet).
- Once a dance has begun, no action but starting anew changes its record or its number of pairs. As time passes, dancing on only adds to the record, and unwinding only takes from its end (src/app.stet).

## What's only tested
- That the right ribbon shows across the whole width of each crossing and between crossings, against a slow model that just watches the dancers.
- That each figure has the rhythm of its name.
- Turning the cloth and the dancers into characters and colors, including that the pictures come back exactly as the dance unwinds.
- The keys, the pace, recoloring and putting the terminal back.

Indexes and arithmetic that aren't proved safe are checked at run time.
