# Maypole Ribbon Weaver

This is a toy for the terminal, for anyone who has enjoyed a maypole dance and wondered how the pattern comes about. You call the figures and choose the colors, and watch the ribbons plait down the pole.

Two rings of dancers circle the pole, the roses (●) counterclockwise and the thorns (◆) clockwise. The left of the screen shows them from above. The right shows the pole unrolled flat, with a mark below it for each dancer. Whenever two dancers pass, their ribbons cross, and the outside dancer's lies on top.

## Your first dance
Build the program and start it from this folder. It looks best in a window of 80 by 24 or larger, with 256 colors or more.

    stet build
    tmp/main

Press space to set the dancers going. Press `2` and then `3` to change the weave, and `r` to watch it all come undone. Press `q` to quit.

To watch a dance that's already planned, open the example that's in this folder, and press space.

    tmp/main may.txt

## The words that it uses
- A **pair** is one rose and one thorn. There are six pairs to begin with.
- A **beat** is one step of the dance, in which every dancer passes one of the other ring. It adds one row of crossings to the pole.
- A **figure** is a way to dance. It says who moves, and who takes the outside on each beat.
- A **card** is a text file that plans a dance, as may.txt does.
- **Satin** and **threads** are the two textures that the pole is drawn in. Satin is made of shaded blocks of color. Threads are lines that run along each ribbon, and can be read without color. The program starts in satin, unless the terminal has fewer than 256 colors or NO_COLOR is set.

## Keys and figures
| Key | What it does |
|-|-|
| space | Dance, or pause |
| `r` | Reverse, which unwinds the plait. Press it again to go forward |
| `.` | Dance to the end of one beat, and pause |
| ↑ ↓ | Go faster or slower |
| `+` `-` | Add or remove a pair, before a dance. `=` works as `+` |
| `n` | Clear the pole for a new dance |
| `e` | Give an encore: clear the pole, and follow a card of what was woven |
| `s` | Save what's woven as a card |
| `1` to `7` | Call a figure, which starts on the next beat |
| ← → | Pick a ribbon |
| `c` `C` | Give that ribbon the next or the previous color |
| `a` | Give its color to all of its ring |
| `p` | Dress everyone in the next palette of colors |
| `t` | Switch between satin and threads |
| `v` | Squeeze the pole to see the whole weave. Press it again to stretch it back |
| `q` | Quit |

| Figure | How it's danced |
|-|-|
| 1 Over one, under one | This makes the plain weave |
| 2 Over two, under two | This makes a herringbone |
| 3 Roses stand still | The thorns weave in and out of them, and the roses' ribbons run straight down |
| 4 Thorns stand still | The roses weave in and out of them, and the thorns' ribbons run straight down |
| 5 Over three, under one | The roses go over three, so their ribbons cover most of the pole |
| 6 Basket, in couples | Neighbors in a ring form couples, who take the same path over two and under two |
| 7 Barber's pole | The roses stay outside, and wrap the pole in a spiral |

The basket is danced in couples, so it takes an even number of pairs. With an odd number, `6` is refused. If the basket is called and you add or remove a pair, the figure becomes over two, under two.

## Seeing the whole pole
The pole scrolls as the weave grows. `v` shortens the beats to bring all of it into sight, and keeps it fitted as you dance, unwind or resize the window. It works at any time, and lasts through `n` and `e`.

A beat needs half a row in satin, or a row in threads, to show its crossings. So at 80 by 24 the pole holds 38 beats in satin and 19 in threads. Of a longer dance you see the latest ones, and a taller window shows more.

With half a row for each beat, or two columns for each pair, the crossings fill the pole and nothing shows between them. The plain weave then looks like stripes, and the barber's pole hides the thorns' ribbons. At 80 by 24, each pair has two columns when there are 17 to 24 pairs. Until such a dance begins, the status line at the top asks you to widen the window, though you can still dance.

Once something is woven, a hint below the marks says what's missing, in place of the palette's name. It's the first of these that applies.

| Hint | When |
|-|-|
| 12 beats out of sight | The squeezed view leaves out that many of the earliest beats |
| stretch to see the weave | Beats are half a row tall, and each pair has at least three columns |
| widen to see the weave | Each pair has just two columns, whether or not the pole is squeezed |

## Dance cards
This is may.txt. It has four pairs dance the plain weave for four beats, and then the basket for eight.

    # May morning
    pairs 4
    roses scarlet gold
    thorns white
    figure 1 for 4
    figure 6 for 8

- `pairs`, `roses` and `thorns` may be left out. They come once each at most, in any order, before the figures.
- A ring's colors start at dancer 1 and repeat. They are scarlet, coral, orange, gold, primrose, lime, green, teal, sky, blue, violet, lilac, magenta, pink, white and slate.
- Each `figure` line has a figure's key and a number of beats, and there has to be at least one.
- Blank lines, lines that begin with `#` and extra spaces are ignored.
- A file may have 1 to 1,000 pairs, up to 100,000 beats in all, and no basket with odd pairs. A bad card is refused with the line that's at fault.

The dancers follow the card, also after unwinding or `n`, and stop at its end. Call a figure to set it aside and go on by hand. `+` and `-` keep the card, whose baskets are over two while the pairs are odd.

`s` saves the pairs, their colors and the woven beats as maypole-1.txt in the current folder, or with the next number that's free. `e` starts them over without a file. For both, a beat that's under way counts whole.

If the dancers go on past what you saved, "Saved as maypole-1.txt." becomes "Saved only 3 of 4 beats as maypole-1.txt." Press `s` again to save it all. A dance with too many pairs or beats for a file isn't saved, and the status line says which.

## Limits
- `n` and `q` drop an unsaved dance without asking, and `e` partway through a card drops the rest of the card.
- A card that's cut short can open as a shorter dance, and a card can't be piped to standard input.
- In satin, a slow connection slows the dancers.
- With 16 colors, several dyes look alike, such as scarlet, coral and pink.
- In a small window, a message can be cut short, even a saved file's name, and a dancer can cover part of a label.
- The pole needs a column for each ribbon, so at 80 by 24 it can show up to 24 pairs. With more, it asks for a wider window.
- In the view from above, dancers who are less than a cell apart are drawn side by side. Everyone is in sight with up to 24 pairs at 80 by 24, or 16 at 60 by 20. From about 50 and 19 pairs at those sizes, a dancer can drop out of sight for a moment.

## What's proved
`stet prove` shows that everything in this section holds for any number of pairs and any sequence of figures, including after unwinding. The proofs cover the dance, where each dancer is, and which ribbon belongs at each spot on the pole. **They stop short of the screen.** What's said here about the pole's cells needs a column for each ribbon.

**Outside is on top** (src/cloth.stet, src/proofs/pole.stet)
- Where two dancers passed, the ribbon of the one who was farther from the pole is on top, all across the crossing.
- The cell where they passed is given that ribbon, in both textures, squeezed or not, however far the pole has scrolled.

**Nobody collides** (src/places.stet)
- There are three lanes: inside, middle and outside. Two dancers who pass are in different ones, and nobody jumps, even at a change of figure.

**No ribbon breaks** (src/cloth.stet, src/proofs/pole.stet, src/proofs/layout.stet)
- Each ribbon follows its dancer. In the weave, it's only covered by the ribbon of a dancer who passes outside them, and it comes out again between any two crossings.
- In every row, the cell on a dancer's path is given their ribbon or one of the other ring. That still lets a ribbon that keeps going under vanish when the pole is narrow or squeezed.
- The pole's columns fit the window and go exactly once around it, in even steps. A ribbon that leaves one edge carries on from the other.

**Backward undoes forward** (src/plays.stet)
- Dance for a while with any figures, reverse, and unwind for as long at the same pace. The dance is then exactly as it was, unless a card's end stopped it on the way.
- However you pause, reverse, call figures or change the pace, the dance is the same whenever it's back at the same moment. That lasts until you unwind past that moment, start anew or give an encore.

**What's woven stays woven** (src/app.stet, src/cloth.stet)
- Dancing on only adds to the dance, and unwinding only takes from its end. Once it has begun, nothing else changes it or its number of pairs, except starting anew or an encore.
- Dancing on never changes which ribbon is on top where two dancers passed, or anything in the weave above the last two beats.

**A figure is what it's called** (src/rhythms.stet, src/dance.stet, src/app.stet)
- Each new beat has the figure that was called last, or the card's, and in it every dancer passes one of the other ring.
- The basket is never danced with an odd number of pairs. If a pair joins or leaves and makes it odd, over two takes the basket's place.
- For as long as a figure lasts, every dancer of both rings goes over and under as the table of figures says.
- A ring that stands doesn't go around the pole, and everyone else does. If it was weaving, it takes half a beat to step to the middle lane, and then doesn't move at all.

**In step with the card** (src/app.stet, src/cards.stet)
- While a card is followed, every woven beat has the card's figure for that beat, and nobody dances past its end.
- Only calling a figure, or an encore, takes the card away. A call that's refused doesn't.
- A card that opens has at most 1,000 pairs and 100,000 beats, and no basket with odd pairs.

**A saved dance comes back** (src/replays.stet, src/app.stet)
- An encore, and the card that's saved, have the same pairs in the same colors, and the figure of every woven beat.
- With those pairs, following that card to its end gives the dance that was saved, with its last beat finished.

**Saving harms nothing** (src/main.stet, src/app.stet, src/plays.stet)
- The program writes files in just one way, which refuses a name that's taken.
- Saving changes nothing in the dance, and the dancers carry on.
- While a save's message lasts, it knows how many beats the file has, and the pole has just those beats, or the first of them, or those and more.
- A woven dance is refused for its pairs just when it has more than 1,000, and otherwise for its beats just when it has more than 100,000.

**What's in sight** (src/proofs/layout.stet, src/proofs/hints.stet, src/app.stet)
- All of the latest beat is in sight, squeezed or not, if the pole has a row to show it in.
- Squeezed, every beat is in sight, up to two beats for each of the pole's rows in satin, or one in threads. Of a longer dance, only that many of the latest are.
- Squeezed, the hint's count is exactly the beats that aren't in sight, and with no count there are none.
- Squeezed beats are as tall as will fit, in steps of half a row, and never taller than usual. The pole keeps its width.
- For a pole of any size, each hint is chosen just when the table of hints says. The check behind "Widen the window to see the weave." finds just the poles that have two columns for each pair.
- No other control squeezes or stretches the pole, and all else that this one does is clear the status line's message.

**The controls** (src/app.stet, src/dyes.stet)
- Each control changes nothing but what it's for. Picking always moves to another ribbon, and every other control does its whole job.
- A control is refused only for the reason that it gives. That reason stays true for as long as it's given, and so does the message that over two has replaced the basket. The exception is a save with too many beats, whose message stays up if the dancers unwind to within the limit.
- Each frame moves the dancers by exactly their pace. They stop by themselves only at the bare pole, or at the end of a card or a single beat.

## What's only tested
Nothing in this section is proved. `stet test --scripts` tries it on chosen and random cases.

**The pictures**
- The tests read back the colors and characters on the pole, and the marks below it, from 13 to 289 columns wide. They check that a loose ribbon is only hidden by a dancer close by, and that 16 or 256 colors hide no part of a ribbon, in any dye.
- Which ribbon shows at the cloth's other points, such as along a ribbon's edges and where two touch before their dancers have met, is compared with a slow model that just watches the dancers.
- In the view from above, they check each dancer's color and direction, and that the outside dancer is drawn farther out. They check that all are in sight at every moment of every change of figure, with up to 24 pairs at 80 by 24, and 16 at 60 by 20.
- They check that after squeezing and stretching, the pole is exactly as if you had done neither.

**The keys and the words**
- The tests check which key does what, that ← and → pick the next ribbon along, that the timer runs, and that the terminal is put back.
- They check the words on the screen, including the choice between "Saved as" and "Saved only", that a hint is chosen for the pole that's on the screen, and how it fits on its line.

**Cards and saving**
- The tests check that good cards open and are read as they're written, and which line of a bad one is blamed.
- They check that every dance within a file's limits can be written as a card that opens.
- They check that a save takes the lowest free number, leaves no file after a failure, and truly reports how it went. That includes a disk that's full, fails or loses power, and several saves at once.

## What's checked as it runs
Every save first checks that its text opens as that very card, and writes nothing if it doesn't.

Indexes and arithmetic that aren't proved safe are checked as the program runs, and so is that the picked dancer is found when you pick the next. The proofs say nothing about a call that fails such a check, as one with quadrillions of pairs would.
