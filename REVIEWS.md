# Reviews

## 2027-01-06, after `v` was added
**No bug found.**

### What I tried
All of it was with the built program, in a real terminal.
- **Crossings.** 60 random cards of 1 to 24 pairs and 1 to 45 beats, at three sizes each, in both views and both textures. All 52,655 crossings in sight had the color that a separate model of the dancers gave them. Each dance was saved and opened again, and gave the same pole.
- **The squeezed view.** may.txt with `v` twice, `t`, `s`, an encore, and windows from 1 by 1 to 80 by 50. Dances on each side of the limits of 19 and 38 beats. 42 beats of random figures, unwound one at a time, gave back every earlier picture.
- **Cards.** Empty, Windows and old Mac line ends, UTF-16, odd and huge numbers, each limit, the same card twice, a 50 MB comment, links, pipes and odd file names. The largest card dances at 300 by 90, a little below its pace.
- **Saving.** Beside folders, pipes, broken links and 3,000 older cards; in a folder that's deleted or can't be written; with no room for the file; and 200 saves from four programs at once. No card was lost, and a failed save said so.
- **Keys.** Thousands of random keys while resizing, keys typed together, a key held down, Ctrl-C, 16 colors and NO_COLOR.
- **The view from above.** Nobody was out of sight in about 300 paused moments each with 24 and 40 pairs at 80 by 24, and 16 at 60 by 20.

### For the owner to decide
These look deliberate, but could hurt a user. Sizes are for 80 by 24.
1. **`v` can leave out the top of the weave without saying so.** Dance `figure 1 for 20`, and press `v` and `t`. The first beat is gone, and what's left looks like a whole pole. In satin that starts at 39 beats, which is 25 seconds at the starting pace. It's the open question in NOTES.md. Should the screen say how many beats are out of sight?
2. **From 20 beats on, squeezed satin no longer looks woven.** Each beat drops to half a row, so 20 beats take only 10 of the 19 rows, and the plain weave looks like stripes. With `roses scarlet`, `thorns white` and `figure 7 for 20`, the weave has no white in it at all. With 19 beats it has. The screen gives no warning, though it does when a narrow window has the same effect.
3. **That warning goes once the dance begins.** With `pairs 17` and `figure 7 for 14`, the finished pole shows none of the thorns' ribbons, and nothing on the screen says why. With 25 pairs or more there's a lasting message, but the plain weave shows a false pattern.
4. **One key throws away a dance that isn't saved.** `n` and `q` don't ask, and after `n`, both `e` and `s` say "Nothing is woven yet." `e` partway through a card drops the rest of that card until the program is started again.
5. **A dance that's too big for a card can't be kept, and the message doesn't say why.** Open a card with `pairs 1000`, press `+`, dance, and press `s`. It says "Couldn't save the dance.", just as it does for a failing disk.
