# Reviews
The owner has decided all eleven points below. Points 1, 2, 3, 5 and 6 are mended, and the other six stay as they are.

## 2027-01-06, after `v` was added
**No bug found.**

### What I tried
All of it was with the built program, in a real terminal.
- **Crossings.** 60 random cards of 1 to 24 pairs and 1 to 45 beats, at three sizes each, in both views and both textures. All 52,655 crossings in sight had the color that a separate model of the dancers gave them. Each dance was saved and opened again, and gave the same pole.
- **The squeezed view.** may.txt with `v` twice, `t`, `s`, an encore, and windows from 1 by 1 to 80 by 50. Dances on each side of the limits of 19 and 38 beats. 42 beats of random figures, unwound one at a time, gave back every earlier picture.
- **Cards.** Empty, Windows and old Mac line ends, UTF-16, odd and huge numbers, each limit, the same card twice, a 50 MB comment, links, pipes and odd file names. The largest card dances at 300 by 90, a little below its pace.
- **Saving.** Beside folders, pipes, broken links and 3,000 older cards; in a folder that's deleted or can't be written; with no room for the file; and 200 saves from four programs at once. No card was lost, and a failed save said so.
- **Keys.** Thousands of random keys while resizing, keys typed together, a key held down, Ctrl-C, 16 colors and NO_COLOR.
- **The view from above.** Nobody was out of sight in about 300 paused moments each with 24 and 40 pairs at 80 by 24, and 16 at 60 by 20.

### For the owner to decide
These look deliberate, but could hurt a user. Sizes are for 80 by 24.
1. **`v` can leave out the top of the weave without saying so.** Dance `figure 1 for 20`, and press `v` and `t`. The first beat is gone, and what's left looks like a whole pole. In satin that starts at 39 beats, which is 25 seconds at the starting pace. It's the open question in NOTES.md. Should the screen say how many beats are out of sight?
2. **From 20 beats on, squeezed satin no longer looks woven.** Each beat drops to half a row, so 20 beats take only 10 of the 19 rows, and the plain weave looks like stripes. With `roses scarlet`, `thorns white` and `figure 7 for 20`, the weave has no white in it at all. With 19 beats it has. The screen gives no warning, though it does when a narrow window has the same effect.
3. **That warning goes once the dance begins.** With `pairs 17` and `figure 7 for 14`, the finished pole shows none of the thorns' ribbons, and nothing on the screen says why. With 25 pairs or more there's a lasting message, but the plain weave shows a false pattern.
4. **One key throws away a dance that isn't saved.** `n` and `q` don't ask, and after `n`, both `e` and `s` say "Nothing is woven yet." `e` partway through a card drops the rest of that card until the program is started again.
5. **A dance that's too big for a card can't be kept, and the message doesn't say why.** Open a card with `pairs 1000`, press `+`, dance, and press `s`. It says "Couldn't save the dance.", just as it does for a failing disk.

## 2027-01-06, a second look, where the first didn't go
**No bug found.**

### What I tried
All of it was with the built program, on a pseudo-terminal.
- **Colors, picking and cards together.** 12,000 random keys on 48 cards, against a separate model of the controls. After each key, the status line, the picked ribbon, the marked figure and the dancers' colors in both pictures matched, and so did the text of each saved card.
- **Within a beat, and at the edges.** Every frame of 12 dances of mixed figures, in both views and textures. Unwinding gave back each frame of the pole exactly. Moving the colors along by two pairs moved the cloth around by just that much, across the edges too.
- **Saves that are interrupted.** Errors forced into the write, each sync and the rename; signals in the middle; and `q`, `n` or Ctrl-C right behind `s` on a slow disk. Each left a whole card or none. SIGKILL left a hidden file, which the next save removed. A file that another program made during the write was kept, even with hard links and the rename that refuses a taken name made to fail. I didn't try the instant between the last look and the rename on such a disk.
- **Cards in use.** A card replaced and its folder renamed during a dance, saving from a saved card, a card cut short at every byte, a 100 MB file that isn't a card, and 19 command lines with `--`, extra arguments or redirections.
- **The terminal.** Ctrl-Z, `bg` and `fg`, with a resize while stopped; four signals; closing the terminal; ten settings of TERM; and all seven paces against the clock. A paste, function keys, Alt, mouse reports and a terminal's reply were never taken for keys.
- **Other window shapes.** The view from above during a dance, at 14 sizes from 40 by 60 to 200 by 24. With 6 or 12 pairs, nobody was out of sight. With 24, some were at 40 columns or 10 rows, which is the crowding that README.md describes.

### For the owner to decide
The five points above still stand. These are new, and the first matters most.

6. **"Saved as maypole-1.txt." stays up while the dance outgrows the file.** Open may.txt, press space, and press `s` in the third beat. When all 12 beats are woven, the status line still says that, in place of "Finished", though the file has three beats. It's what the ticket asked for, but someone who trusts it and quits loses the rest. Should the message go when the next beat begins?
7. **A card that's cut short can open as a shorter dance, with no warning.** If `figure 6 for 28` loses its last digit, that's two beats. A cut after any `figure` line opens too. `s` left no such file, so it takes a bad copy or paste.
8. **A slow connection slows the dancers.** At 80 by 24, satin in full color sends about 770 KB a second. With a terminal that takes 100 KB a second, they reach beat 3 in ten seconds, and not beat 16. Pausing still works at once.
9. **A card that's piped in is refused with a puzzling reason.** `cat may.txt | tmp/main /dev/stdin` says "can't use the terminal: the path or the operation is invalid". `tmp/main <(cat may.txt)` works.
10. **With 16 colors, several dyes look the same.** Scarlet, coral and pink are one color, so four of the six starting roses are alike, and the first `c` changes only the dye's name. Orange, gold, primrose and lime are one color too.
11. **In a small window, a dancer can cover a letter of the pace.** With 12 pairs at 60 by 20, "walking" reads "◆alking" for a moment.
