# Maypole Ribbon Weaver

Two rings of dancers circle a maypole, the roses (●) counterclockwise and the thorns (◆) clockwise. The left of the terminal shows them from above. The right shows the pole unrolled flat, where their ribbons plait downward as they pass.

    stet build
    tmp/main
    tmp/main may.txt    # follows a dance card

It looks best at 80 by 24 or larger, with 256 colors or more. For a first dance, press space, then `2`, then `3`, and then `r` to watch it all come undone.

| Key | What it does |
|-|-|
| space | Dance, or pause |
| `r` | Reverse, which unwinds the plait. Again to go forward |
| `.` | Dance to the end of one beat, and pause |
| ↑ ↓ | Faster, slower |
| `+` `-` | Add or remove a pair of dancers, before a dance |
| `n` | Clear the pole for a new dance |
| `e` | Encore: clear the pole, and follow a card of what was woven |
| `s` | Save what's woven as a card |
| `1` to `7` | Call a figure, which starts on the next beat and sets any card aside |
| ← → | Pick a ribbon |
| `c` `C` | Give it the next or the previous color |
| `a` | Give its color to all of its ring |
| `p` | Next palette |
| `t` | Switch between satin and threads. Threads can be read without color |
| `v` | Squeeze the pole to see the whole weave. Again to stretch it back |
| `q` | Quit |

| Figure | How it's danced |
|-|-|
| 1 Over one, under one | The plain weave |
| 2 Over two, under two | A herringbone |
| 3 Roses stand still | The thorns weave in and out of them, and the roses' ribbons run straight down |
| 4 Thorns stand still | The other way around |
| 5 Over three, under one | The roses go over three, so their ribbons cover most of the pole |
| 6 Basket, in couples | Over two and under two, with each couple taking the same path |
| 7 Barber's pole | The roses stay outside, and wrap the pole in a spiral |

The basket is danced in couples, so it takes an even number of pairs. With an odd number, `6` is refused. If the basket is called and you add or remove a pair, the figure becomes over two, under two.

## Seeing the whole pole
The pole scrolls as the weave grows. `v` shortens the beats to bring all of it into sight, and keeps it fitted as you dance, unwind or resize the window. It works at any time, and lasts through `n` and `e`.

A beat needs half a row in satin, or a row in threads, to show its crossings. So at 80 by 24 the pole holds 38 beats in satin and 19 in threads. Of a longer dance you see the latest ones, and a taller window shows more. At half a row, only the crossings show and nothing between them, so the barber's pole hides the thorns' ribbons.

## Dance cards
A card is a text file that plans a dance. Give its name to the program, and press space.

    # May morning
    pairs 4
    roses scarlet gold
    thorns white
    figure 1 for 4
    figure 6 for 8

- `pairs`, `roses` and `thorns` may be left out. They come once each at most, in any order, before the figures.
- A ring's colors start at dancer 1 and repeat. They are scarlet, coral, orange, gold, primrose, lime, green, teal, sky, blue, violet, lilac, magenta, pink, white and slate.
- Each `figure` line has a figure's key and a number of beats, and there has to be at least one.
- Blank lines, lines that begin with `#` and extra spaces are ignored.
- A file may have 1 to 1,000 pairs, up to 100,000 beats in all, and no basket with odd pairs. A bad card is refused with the line that's at fault.

The dancers follow the card, also after unwinding or `n`, and stop at its end. Call a figure to set it aside and go on by hand. `+` and `-` keep the card, whose baskets are over two while the pairs are odd.

`s` saves the pairs, their colors and the woven beats as maypole-1.txt in the current folder, or the next number that's free. `e` dances them again without a file. For both, a beat that's under way counts whole.

## How many dancers fit
At 80 by 24, every dancer is in sight in the view from above with up to 24 pairs, which is also as many as the pole can show. At 60 by 20 that holds with up to 16 pairs. Dancers who are less than a cell apart are drawn side by side. In a larger crowd there may be no free cell nearby, and then one drops out of sight for a moment. That starts at about 50 pairs at 80 by 24, and 19 at 60 by 20.

With only two columns for each pair, as with 17 to 24 pairs at 80 by 24, the crossings fill the pole and nothing shows between them. The plain weave then looks like stripes, and the barber's pole hides the thorns' ribbons altogether. So while nothing is woven, the status line asks you to widen the window. You can still dance.

## What's proved
These hold for any number of pairs and any sequence of figures, including after unwinding.

**Outside is on top** (src/cloth.stet, src/pole.stet)
- Wherever the ribbons of two dancers who have met lie over each other at that crossing, the one on top is that of the dancer who was farther from the pole.
- If there's a column for each ribbon, the screen's cell where they met is given that ribbon, at any size, in both textures and both views, and however far the pole has scrolled. The proof stops at which ribbon a cell shows. Its color and character, and putting it on the screen, are only tested.

**Nobody collides** (src/places.stet)
- Two dancers who pass are at least a lane apart, and nobody jumps, even at a change of figure. That's about where they are. Keeping them apart in the view from above is only tested.

**No ribbon breaks** (src/cloth.stet, src/pole.stet)
- Every point on a dancer's path shows their own ribbon, unless the dancer who's passing outside them covers it. It comes out again between any two crossings. That's on the cloth, and a coarse screen can miss so short a stretch.
- If there's a column for each ribbon, none falls between two columns. In every row, woven or loose, the cell on a dancer's path is given their ribbon or one of the other ring. That a loose ribbon is only hidden by a dancer close by is only tested.
- The screen's columns fit their room and go exactly once around the pole, in even steps. The ribbon that would come next beyond one edge is the one at the other. That every column gets painted is only tested.

**Backward undoes forward** (src/dance.stet, src/unwinding.stet)
- Dancing for any number of frames with any calls or a card, reversing, and letting as many frames go by gives exactly the dance that there was before, if you didn't reach a card's end on the way.
- However you pause, reverse, call figures or change the pace, the dance is exactly as it was whenever it's back at the same moment, unless you've gone back past that moment or started anew. That the pictures come back with it is only tested.

**What's woven stays woven** (src/app.stet, src/cloth.stet)
- Once a dance has begun, no action but starting anew or an encore changes its record or its number of pairs. Dancing on only adds to the record, and unwinding only takes from its end.
- Dancing on never changes which ribbon is on top where two dancers met, and changes nothing in the cloth above the last two beats.

**A figure is what it's called** (src/rhythms.stet, src/dance.stet, src/app.stet)
- Each beat that begins is of the figure that was called last, or the card's, and in it every dancer passes one of the other ring.
- For as long as a figure lasts, every dancer of both rings goes over and under as the table above says.
- Whatever you do, in any order and however fast, no beat of the basket is danced with an odd number of pairs.
- A ring that stands doesn't go around the pole, and everyone else does. If it was weaving in the beat before, it takes half a beat to step to the middle lane, and from then on doesn't move at all.

**In step with the card** (src/app.stet)
- While a card is followed, whatever you do, every woven beat is the card's figure for that beat, with over two for a basket if the pairs are odd. Nobody dances past its end.
- Only a call that isn't refused, or an encore, takes the card away.
- A card that opens has at most 1,000 pairs and 100,000 beats, and no basket with odd pairs (src/cards.stet). That it's read as it's written, and which line is blamed, are only tested.

**A saved dance comes back** (src/replays.stet, src/app.stet)
- An encore, and the card that `s` saves, have the same pairs in the same colors, and the figure of every woven beat.
- However those pairs get to that card's end, the record of their dance is the one that was saved, with its last beat finished. That the picture is the same is only tested.
- That the file's text opens as that very card is checked on every save, and nothing is written if it doesn't. That every dance within a file's limits passes the check is only tested.

**Saving harms nothing** (src/main.stet, src/app.stet)
- The program's only way to write is the standard library's call that refuses a name that's taken. Choosing the lowest free number, and leaving no file after a failure, are only tested.
- Saving changes nothing in the dance, and the dancers carry on.

**What's in sight** (src/pole.stet, src/app.stet)
- In either view, all of the latest beat lies within the pole's rows, if it has any.
- In the squeezed view so does every beat, up to two for each row in satin and one in threads. Of a longer dance, that many of the latest do. The beats are as many half-rows tall as will fit, but no taller than usual, and the pole keeps its width. That those rows get painted is only tested.
- Switching the view changes nothing else, but for clearing the status line's message, and no other action or frame switches it. That the pole is afterward exactly as if you had never switched is only tested.

**The controls** (src/app.stet, src/dyes.stet, src/pole.stet)
- Each action does its job and changes nothing else, and is refused only for the reason that it gives. That reason is true for as long as it's given, and so is the message that over two has replaced the basket. That the messages about saving match what's on the disk is only tested. Picking a ribbon is proved to pick another one. That it's the next one along is only tested.
- A frame moves the dancers by exactly their pace. They stop by themselves only at the bare pole, or at the end of a card or a single beat.
- The weave counts as hidden just when the pole has two columns for each pair. That the status line then asks for a wider window is only tested.

## What's only tested
- Which ribbon shows at the cloth's other points, such as along a ribbon's edges and where two touch before their dancers have met, against a slow model that just watches the dancers.
- Colors and characters on the pole, and the marks below it, from 13 to 289 columns wide.
- That a terminal with 16 or 256 colors hides no part of a ribbon, in any dye.
- The view from above: each dancer's color and direction, and that the outside dancer is drawn farther out. That all are in sight is tested at every tick of every change of figure, with up to 24 pairs at 80 by 24, and 16 at 60 by 20.
- Saving on a disk that's full, fails or loses power, and several saves at once.
- Which key gives which action, the timer, the words on the screen and putting the terminal back.

## What's checked at run time
Indexes and arithmetic that aren't proved safe are checked as the program runs, and so is that the picked dancer is found when you pick the next. The proofs say nothing about a call that fails such a check, as one with quadrillions of pairs would.
