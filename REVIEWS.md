# Reviews

## 2027-01-08, of 99207ea

One bug was found, and it's a small one.

### What was tried

The built page was played in Chromium, by mouse and by emulated touch. No real phone was used.

- About 2,400 random steps, with 372 turns of the screen and four finished days. The drops always
  added up, no sheet got wetter, no turn moved a peg or left a sheet in hand, and nothing panicked.
- Turns in mid-tug, with a press before the next frame, and 60 running with every sheet loose. In
  random play with turns and wind, her face never stayed hidden once she was found.
- 260 sizes of window, with Sheets open and shut, and with the ending. On all that README.md
  promises, the words and the count kept off the hanging sheets. So did the count with the stripes
  on one peg, even after a tug to the basket or a turn.
- Windows from 1 by 1 to 3840 by 2160, five minutes of gale on loose sheets, and 120 fresh washes
  and 120 turns for leaks. Also dark mode, double clicks, and letting go outside the canvas.

### The bug: pressing one sheet's green check folds another

- **Input.** In still air at 1280 by 800, wring the lavender and the gingham dry. Pull the
  lavender's four pegs, and let it land. Shut Sheets, and choose Fold. The top of the lavender's
  check shows above the gingham, just right of its third peg. Press the green, at pixel 1037, 364.
- **Right answer.** The lavender is folded. The ticket and README.md say that after a turn a press
  picks what's drawn under it, and the page says "Press a sheet with a green check to fold it". The
  ticket lets a front sheet hide a check, but this part of it is in view.
- **What happened.** The gingham was folded, and the lavender stayed on the grass. If the gingham is
  wet, the caption says "Not yet: 648 drops left in the red gingham." It's the same whether the
  wash began at this size or was turned to it from 600 by 800.

### For the owner to decide

1. **Should a press on a check pull a peg?** On two lines in still air, the loose daisies, mint and
   dots each land with their check under a front peg. With Fold chosen, a press on the green pulls
   that peg and folds nothing. That follows "a press picks a peg first", but with the bug above,
   no back sheet on the grass can be folded by its check while the front sheets hang.
2. **Is a sheet on the grass "at rest"?** Pull the stripes' four pegs in still air, at 360 by 550,
   375 by 553 or 740 by 360. The count covers part of the fallen sheet, and most at the first two
   sizes with Sheets open. Case 7 says that it covers no sheet at rest, and the ticket excuses only
   the basket. README.md gives it as a limit.
3. **Should the time and the half second hold on a slow device?** Under 15 frames a second, the
   whole yard runs slow. With Chromium's processor slowed four times, and no GPU, a day of 1:58
   ended with "It took 0:58", and a turn took about a second. At full speed the time was right, and
   a turn took a quarter of a second.
4. **Should smaller screens be promised, now that a phone can be turned?** A phone that's fine
   upright may be under 740 by 360 sideways. At 667 by 331 the goal runs over the back line's left
   pegs. At 320 wide, "Another wash" runs off the right edge.
5. **Should a turn let go of the wind slider too?** Hold its knob at 740 by 360, turn, and move the
   pointer that's still down. The wind changes, and went from 20 to 100 in a 60-pixel slide. "A
   pointer that's still down does nothing" holds only in the yard.
6. **Should a double click on a card do one thing?** On Fold, it folds the sheet and hangs it out
   again. On "Hang out", it hangs the sheet out and starts to wring it.
7. **Should the cards scroll to the focus after a turn?** The focus stays on its card, but between
   740 by 360 and 360 by 740, any card after the second is left out of view.
