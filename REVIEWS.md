# Reviews

The four bugs below have since been fixed, and the owner has answered every question. README.md has
the rules as they stand.

## 2027-01-08, of 99207ea

One bug was found, and it's a small one.

### What was tried

The built page was played in Chromium, by mouse and by emulated touch. No real phone was used.

- About 2,400 random steps, with 372 turns of the screen and four finished days. The drops always
  added up, no sheet got wetter, no turn moved a peg or left a sheet in hand, and nothing panicked.
- Turns in mid-tug, with a press before the next frame, and 60 running with every sheet loose. In
  random play with turns and wind, her face never stayed hidden once she was found.
- 260 sizes of window, with Sheets open and shut, and with the ending. On all that README.md
  promises, the words and the count kept off the hanging sheets. So did the count with the stripes
  on one peg, even after a tug to the basket or a turn.
- Windows from 1 by 1 to 3840 by 2160, five minutes of gale on loose sheets, and 120 fresh washes
  and 120 turns for leaks. Also dark mode, double clicks, and letting go outside the canvas.

### The bug: pressing one sheet's green check folds another

- **Input.** In still air at 1280 by 800, wring the lavender and the gingham dry. Pull the
  lavender's four pegs, and let it land. Shut Sheets, and choose Fold. The top of the lavender's
  check shows above the gingham, just right of its third peg. Press the green, at pixel 1037, 364.
- **Right answer.** The lavender is folded. The ticket and README.md say that after a turn a press
  picks what's drawn under it, and the page says "Press a sheet with a green check to fold it". The
  ticket lets a front sheet hide a check, but this part of it is in view.
- **What happened.** The gingham was folded, and the lavender stayed on the grass. If the gingham is
  wet, the caption says "Not yet: 648 drops left in the red gingham." It's the same whether the
  wash began at this size or was turned to it from 600 by 800.

### For the owner to decide

1. **Should a press on a check pull a peg?** On two lines in still air, the loose daisies, mint and
   dots each land with their check under a front peg. With Fold chosen, a press on the green pulls
   that peg and folds nothing. That follows "a press picks a peg first", but with the bug above,
   no back sheet on the grass can be folded by its check while the front sheets hang.
2. **Is a sheet on the grass "at rest"?** Pull the stripes' four pegs in still air, at 360 by 550,
   375 by 553 or 740 by 360. The count covers part of the fallen sheet, and most at the first two
   sizes with Sheets open. Case 7 says that it covers no sheet at rest, and the ticket excuses only
   the basket. README.md gives it as a limit.
3. **Should the time and the half second hold on a slow device?** Under 15 frames a second, the
   whole yard runs slow. With Chromium's processor slowed four times, and no GPU, a day of 1:58
   ended with "It took 0:58", and a turn took about a second. At full speed the time was right, and
   a turn took a quarter of a second.
4. **Should smaller screens be promised, now that a phone can be turned?** A phone that's fine
   upright may be under 740 by 360 sideways. At 667 by 331 the goal runs over the back line's left
   pegs. At 320 wide, "Another wash" runs off the right edge.
5. **Should a turn let go of the wind slider too?** Hold its knob at 740 by 360, turn, and move the
   pointer that's still down. The wind changes, and went from 20 to 100 in a 60-pixel slide. "A
   pointer that's still down does nothing" holds only in the yard.
6. **Should a double click on a card do one thing?** On Fold, it folds the sheet and hangs it out
   again. On "Hang out", it hangs the sheet out and starts to wring it.
7. **Should the cards scroll to the focus after a turn?** The focus stays on its card, but between
   740 by 360 and 360 by 740, any card after the second is left out of view.

## 2027-01-08, of 706a0fd

This review looked where the one above didn't, and found three more bugs. None loses a drop or stops
the page.

### What was tried

The released page was played in Chromium, from a subfolder, by mouse, keyboard and emulated touch.
The long runs were of the yard alone, in tests that aren't committed. No real phone was used.

- Lift, on every sheet of both layouts, wet and dry, with each of the 15 ways to leave it pegged. It
  flushed her out all 420 times. Behind a dry sheet in still air, she was never found unprovoked.
- Ten minutes untouched on each layout, in a breeze and in a gale, and an hour on the grass.
- A whole day by keyboard, two fingers, two mouse buttons, and Fresh wash straight after a checkbox.
- All 28 pegs at four pixel densities from 0.8 to 3, and 56 presses on the checks of hanging sheets
  in a breeze. Each press took what it was aimed at.
- The sound's level, which didn't clip in a gale while wringing, and fell to nothing when turned
  off. It was measured, and still nobody has listened to it.
- Hovering, unpegging in wind, a reset of the browser's graphics, large text and forced colors.

### Bug 1: on a phone, an unpegged sheet can blow right out of the picture

- **Input.** At 360 by 740, set the wind to 100, and wring the linen dry. With Sheets shut, tap its
  four pegs from left to right, a second apart. The dots do the same.
- **Right answer.** It lands where it can be seen and pressed. README.md says "unpeg it, and carry
  it to the basket", and neither its limits nor the ticket lets a sheet leave the yard. A test says
  that "a dry sheet that's thrown to a gale lands where you can see it".
- **What happened.** It landed wholly beyond the right edge in 12 of 13 tries, with taps a second or
  half a second apart, and stayed there when the wind dropped. Nothing is left to press or carry,
  and nothing says where it went. At the starting wind of 40 some cloth stayed in view, but the
  check was off the screen in three tries of six. Putting a peg back fetches the sheet. At 1280 by
  800 the lavender and the gingham stayed mostly in view.

### Bug 2: the basket lights up when the mouse is over any sheet or peg

- **Input.** At 1280 by 800, move the mouse to the middle of the linen, at pixel 640, 520. Or wring
  the stripes dry, unpeg them, carry them to 210, 640, and let go.
- **Right answer.** The basket is lit only while the mouse is over it. README.md gives the light as
  the sign that a carried sheet will go in: "It's the pointer that has to be over the basket, which
  lights up for a mouse."
- **What happened.** It lit up over the linen, a back sheet and a peg, just as it does over the
  basket. It was dark over the sky and the grass. So it was lit all through the carry, and letting
  go left the stripes on the grass and the count at "0 of 7". A screenshot from `stet eval` shows
  the same light.

### Bug 3: after the browser resets its graphics, the garden is gone and everything smears

- **Input.** Play at 900 by 650 with the canvas drawn by the GPU, and have the browser lose the
  canvas and restore it, as it does when a graphics driver restarts. Here the GPU was SwiftShader,
  and the reset was DevTools' `Browser.crashGpuProcess`. Then lift the linen.
- **Right answer.** The yard looks as it did, since the browser gave the canvas back and the day
  goes on. Once she's hiding again, she "shows only as a bulge in the cloth".
- **What happened.** The lawn, fence, trees and cottage vanished, and nothing below the sky was
  wiped between frames. The shadows went solid, sheets and thistledown left trails, and copies of
  the child stayed in the gap that she had run through. It was still so 14 seconds later. Opening
  Sheets, which resizes the yard, put it right.

### For the owner to decide

1. **Should a wet sheet on the grass take an hour to dry?** Unpeg the fresh stripes in a gale. They
   still had 915 drops after ten minutes, and 6 after an hour. Hanging, the whole wash was dry in
   five minutes. A loose sheet can't be wrung, and nothing says to peg it up again.
2. **Should the wind's finds count as yours?** Untouched for ten minutes in a gale, with every peg
   in, she was found 19 times on three lines and twice on two. The ending's "You found her" counts
   them all. At the starting wind she was never found.
3. **Should the words keep off the washing when the browser's text is larger?** With its font size
   at 20 in place of 16, at 360 by 640, the goal covers the back line's pegs, and the ledger runs
   off the right edge. At 740 by 360 the tools are below the bottom edge. README.md's promise names
   no size of text.
4. **Should folding a sheet end its refusal?** Fold the daisies with one drop left, and again once
   they're dry. For the rest of the three seconds, the caption says "Not yet: 1 drop left in the
   yellow daisies." while their card says "In the basket".
5. **May a hand show in still air?** On three lines, pull the last peg of the dry dots while she's
   behind them. In her airplane shape, a hand shows beside the cloth while the card says "Hides 100%
   of her". The daisies without their first peg do the same. README.md's limit names only a sheet
   that's blown or pulled aside.
