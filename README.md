# Behind the Washing

Seven wet sheets hang on sagging lines, and a child is hiding behind one of them. You see her only
as the shapes that she presses into the cloth. Water seeps down each sheet and drips from its hem,
so the corners dry first and start to flutter, and the lines rise as their load lightens.

It's a web page written in Stet, and drawn on a 2D canvas. Stet's pages are experimental, and this
one has been tried only in Chromium.

## Playing

- **Tug** a sheet by dragging it. Lift hers, and she scampers to another.
- **Wring** a sheet by choosing Wring, and then pressing and holding it.
- **Pull a peg** by clicking it, or drag on from it to pull a row. Click its ring to put it back.
- **Add wind** with the slider, to dry the sheets faster and blow her cover about.
- **Fold** a dry sheet, which has a green check, by choosing Fold and pressing it. Or unpeg it, and
  carry it to the basket.
- **Hang out** the basket's top sheet by pressing the basket, with any tool.
- **Find her** by leaving her no cover. The day ends when all seven sheets are in the basket.

**Sheets** shows each sheet's water and how much of her it would hide, and has buttons for playing
by keyboard. A folded sheet's card offers only "Hang out". A sheet in reach that isn't hers, and
would hide under half, says "Too little cover". Lift and Wring hold their sheet until three seconds
after their last press. Sound is off until you turn it on. Nothing is saved. On a tall screen the
wash goes on three lines, and it moves over when you turn the screen.

## The rules

The yard moves in *ticks*, sixty to the second. A *command* is one thing that you do, such as a
press, a drag or a card's button. A *frame* carries out the waiting commands, runs the ticks that
are due, and draws the result.

A proof below is about one tick, one command or one turn of the screen, unless it names a frame.
It's only tested that a frame does those things and nothing else, that each control sends the right
command, and that the page shows the figures that were worked out for it.

**Water is counted in whole drops, each in a cloth, fallen or evaporated.** A drop counts as fallen
from the moment that it leaves the cloth.

- Proved: no tick, command or frame makes or loses a drop, or puts one back in a cloth. No count is
  negative. The three totals are the sums over the sheets, and add up to the whole. Each card's
  count is its own sheet's.
- Proved: a drop that seeps goes to a lower patch of the cloth, next to its own. It drips just when
  it's at an edge and has nowhere lower to go. A patch's height is that of its middle as the cloth
  hangs, in whole millimeters.
- Proved: only the sheet that's being wrung has drops squeezed out, which may be from anywhere in
  it. Only the Wring tool or a Wring button begins that.
- Only tested: that a wash has 10,000 drops, that water moves at all and how fast, where a drip is
  seen to fall from, and that cloth looks wet where its water is.

**The child always runs to the reachable sheet that hides the most of her.** A sheet is reachable
if it's up, isn't in your hand, and is within 5 m by the shortest path that goes straight through
the middles of the gaps between sheets. What it hides is counted at 100 spots on her standing
figure, as you'd see her, with the cloth as it's drawn when she sets off. Of equals, she takes the
one that she's been away from longest. A run that she's turned back from isn't a visit.

**A sheet is cover only if it's reachable and would hide at least 50% of her.** She never sets off
for any other. She looks round on every tenth tick, which is six times a second, and stays put while
her sheet is up and hides 75% of her. Below that she leaves if you're holding it, if some cover
would hide 20 points more, or if it has hidden under 50% at six looks running. A look at 50% or more
starts that count again, and so does arriving at a sheet. Whether she stays goes by what her sheet
hides where she stands. If it has swung aside, it may still be the best cover, and then she runs to
it. Once she's running, she chooses again only if that sheet falls or you take hold of it.

**She's found when she has to leave or choose again, and there's no cover.** She cheers for at least
three seconds, and then until there's cover, which may be her old sheet. That counts as one find,
even if it was the wind's doing. If a sheet is in the way of her face, she ducks under its line and
cheers in front of it. She ducks back before she runs, so her reach is still counted from where she
was found.

- Proved: she's never still hiding after six looks running with under half of her hidden, never
  becomes found while there's cover, and sets off only for a sheet that would hide at least half.
- Proved: at each look she stays, runs, turns back or is found just as these rules say, going by her
  figures for cover and distance. Between looks she makes no choice. A run ends only when she's at
  her place behind that sheet, as it's pegged then. Once found, she stays so for three seconds.
- Proved: those figures are taken afresh at each look, from where she stands, and from the sheets,
  the pegs and your hand as they are then. She remembers the sheet that she's behind as her latest,
  and keeps her memory of the rest.
- Only tested: that the figures are right, which the proofs take on trust. Cover is compared with
  the drawn cloth, and distance with a search of every gap, on both layouts. That her place is
  below the middle of the pegs, her getting there on foot, and the words that the page has for her
  and her cover are only tested too. So is her face showing within a second of her being found.

**A sheet stays up as long as one peg holds it.**

- Proved: a sheet counts as up just when a peg holds it, on its card too. Each tick ends with every
  cloth pinned to its own line at every peg that holds. No tick moves a peg, and nor does a frame in
  which you do nothing, so wind and weight can't.
- Proved: apart from folding or hanging out, a peg goes in or out just when you use its checkbox,
  pick it with a press, or drag past it from another peg. A drag does to each peg what it did to the
  first. A press or a drag has to come within 17 cm, at the front line's scale. Tugging, lifting and
  wringing never move a peg.
- Only tested: the pegs' even spacing on the line that's drawn, that the rest of the cloth hangs
  from them, and that it falls when the last one goes.

**A press picks what you see under it.** It picks a peg first, then the basket, and then the sheet
whose cloth or check is in view there. With Fold chosen, a check in view comes before a peg. Only
another sheet, its check or the basket hides a check, so a peg or a line across it doesn't. Where no
sheet shows, a press that comes within 9 cm of one still takes it.

- Proved: a press anywhere in the space that the basket and a full pile take up picks the basket,
  unless it picks a peg. Elsewhere, a press on the sheet that's found to be in view picks that sheet
  or a peg, and never a peg if it's on that sheet's check with Fold chosen.
- Only tested: finding which sheet or check is in view, which is compared with the drawn pixels in
  random tangles on both layouts. So are that a press on a peg does pick it, the near miss, and
  turning a pixel into a place in the yard.

**Only what a press would pick lights up.** The basket is lit just while the mouse is over the space
that it and a full pile take up, whether or not you're carrying a sheet. That holds when the yard
moves under a mouse that's at rest, too. A finger lights nothing.

- Only tested: the basket's light, the pegs' lights and the cursor, with each tool.

**No wind takes a loose sheet out of the picture for good.** Five seconds after it was last held or
pegged, and from then on, all of its check and at least nine tenths of its cloth are in the picture.
It glides back to the part of the yard that every screen shows, so opening Sheets or resizing the
window can't lose it, and a turn of the screen puts it there at once. Other things may still stand
in front of it.

- Only tested: all of that, and that it gets there without a jump, for each sheet on both layouts,
  in random winds, with its pegs pulled in any order, and after being hauled about.

**Every sheet is in just one place: on its line, loose, or in the basket.** Only a sheet with no
drops can be folded. It loses its pegs and its rings, and counts as in the basket at once, on top of
the pile. Nothing can peg, lift, tug or wring it there, and she treats it as one that has fallen.
Hanging it out puts it back in its own place on four pegs, and leaves the rest of the pile in order.
Either one lets go of whatever you held, changes no count of water, and moves no other sheet's pegs.

**A wet sheet is refused,** and the caption says how many drops it had, for three seconds or until
it's dry. It drops if you were carrying it, which means holding it loose with the pointer. Nothing
else changes, so a sheet that a button holds stays held, as it does if you press an empty basket. A
carry that's interrupted, as by leaving the window, folds nothing.

- Proved: after every frame, a sheet in the basket has no drop and no peg, and isn't in your hand.
  She never sets off for one, and no look leaves her behind one or running to one.
- Proved: a sheet goes in just when it's dry and you use its button, pick it with the Fold tool, or
  carry it and let go over the basket. It comes out just when you use its button, or press the
  basket while it's on top. The other sheets keep their order and their pegs. Both let go of what
  you held, and no command changes the water or her memory.
- Proved: a refusal changes no sheet, and records how many drops were left. It lets go only if you
  were carrying that sheet.
- Proved: the caption gives the latest refusal just while that's under 180 ticks old and its sheet's
  card shows a drop. Otherwise it's about her.
- Only tested: which holds count as carrying, the caption's words, the green check, the rings going,
  the keyboard's focus, that a sheet hung out is spread in its own place, and that a folded one
  flies to the basket within a second and shows there in its order.

**The day ends when all seven are in the basket.** The ending waits until she's found, which is by
her next look, so that it counts that find. It gives the time played until the last fold, rounded
down to a second. That's the yard's own time, which stops while the tab is hidden, and runs slow
under 15 frames a second. Hanging a sheet out takes the ending away until all are in again, and a
fresh wash starts the time afresh. While the ending shows, the goal says "That's the washing done.",
and "Another wash" starts over.

- Proved: there's an ending just when all are in and she's found. Its time is the ticks until the
  last fold, in whole seconds.
- Only tested: that ticks keep pace with the clock, the number of finds that the ending gives, its
  words, the goal, and that it comes by her next look.

**The basket is always in view,** at least 40 pixels wide, and clear of the words, the pegs and the
sheets at rest on their lines. It stands beside the front line's left post, or in front of that
where the screen has no room. It's never cover, and never hides her face. Its count is on the grass
to its right, clear of the wicker, the pile and those sheets.

- Only tested: its place and size, and its count's place, on the same screens as the words below,
  and that it's clear of her face while she's behind a line. In front of them she's painted over it.
  The wicker, and the fabrics in the pile, were checked by eye.

**Half a second after the window last changed, the layout is the one that fits it.** That's three
lines when the window's width is under four fifths of its height, and otherwise two. Opening or
shutting Sheets never changes it, and a new size that calls for the same layout only rescales the
yard.

**A turn of the screen carries on the same day,** with the same time, wind, tool and sound. Each
fabric jumps to its place in the other layout, with its water, its pegs and its puddles, and the
cards take that layout's order. A loose sheet lies below its new place, wherever you'd left it, and
the pile keeps its order. If she's behind a sheet she goes with it, and if she's running to one she
lands behind it. If she's been found, she cheers on at the sheet that she was nearest to. The move
lets go of whatever you held in the yard, and a pointer that's still down does nothing there until
you press again. After it, a press picks what's drawn under it. A held wind slider stays held, and
the cards needn't scroll to the one that has the focus.

- Proved: the layout that's chosen for a size has three lines just when the rule says so.
- Proved: each fabric gets its own place in the new layout, and any pegs that it has pin it there.
  It keeps the same water in each patch, the same pegs and the same layer of the pile. The three
  counts and the yard's time are unchanged. Your hand is empty, and a drag along the pegs is over.
- Proved: she's hiding, running or found as she was. If she has a sheet, it's the same fabric, and
  she's at her place behind it. She keeps her memory of each fabric, her count of finds and of looks
  in plain view, and the time that she's cheered for.
- Only tested: that the page follows the window within half a second, that a press then picks what's
  drawn, the pointer that's still down, the controls, and the cards' order and focus. So are the
  cloth's shape after a move, where a loose sheet lies, the puddles, a refusal's caption, and where
  she cheers. The half second is on the tests' own clock, and a slow device can take longer.
- Not tested: that the pointer is ignored between a turn and the next frame, which the test browser
  leaves no room for.

**She shows only as a bulge in the cloth,** while she hides. A print fades where she stretches it,
so that her head and hands read in every fabric. Behind a sheet on one peg, or on two neighboring
pegs, she makes four shapes that keep her arms in, each with its own caption, in place of her usual
seven.

- Only tested: that she pushes out and shows in each of the seven sheets on both layouts, and from
  the middle of one shows in no other, and that her head and hands are shaded in each fabric much as
  in the linen. Also that she goes through her shapes, and that on the two-line layout a sheet on
  either line is painted over her. In still air, no arm shows beside a sheet on one peg while its
  card says that it hides all of her, or on two neighboring pegs while it says 96% or more.

**The words keep off the washing.** From 360 by 550 upright and 740 by 360 sideways, at the
browser's usual text size, the title, the ledger and the ending cover no peg and no sheet at rest on
its line, with Sheets open or shut. They shrink to fit the sky, and on a narrow screen the ending
takes the title's place. On a low screen the cards go beside the yard, so that the three counts
never scroll away. The goal shows on every screen, though on a small one it gives way while Sheets
is open. Smaller screens and larger text aren't promised.

- Only tested: all of that, on over a hundred sizes of screen, with either layout on each. That the
  goal stands out from the trees was checked by eye.

**A restart of the browser's graphics changes nothing.** Within a second of the browser giving the
picture back, the yard looks as it would have, with the same day going on.

- Only tested: a script crashes Chromium's GPU process, and also blanks each canvas in turn. It
  compares the picture and the words with those of the same play, undisturbed.

The proofs don't rule out a crash. Indexes, overflow and `require` lines are checked as the page
runs, and a test of rough, random play looks for failures. Fluttering, clinging, sagging and the
drawing of the cloth are only tested. The scenery was checked by eye. Tests run the sounds, but
nobody has listened to them.

## Limits

- She looks round six times a second, so she may miss a brief tap.
- She doesn't choose again in mid-run just because her sheet gets worse.
- The gaps are those of the fully pegged wash. So she goes round a sheet that's down, and through
  one that dangles in a gap.
- Cover is measured on her standing figure, without pigtails or outstretched arms. So a hand can
  show while a card says 100%, beside a sheet that's blown or pulled aside, or on three pegs even in
  still air.
- A wet sheet on the grass dries very slowly, and can't be wrung, until it's pegged up again.
- A slow device slows the yard and its clock, and so every time that's given above.
- A double click is two presses. A sheet that's flying to the basket is already in it, so the second
  press picks whatever was behind it.
- A press goes through the child, the posts and the long grass, to whatever is behind them.
- A loose sheet can land behind the basket or its count, mostly on a phone, where they're in front
  of the line. A front sheet can hide the check on one that's on the grass behind.
- The layouts have different distances, so a turn can change which sheets she can reach.
- A carried sheet stays at its own line's depth and between its posts, so it may stop short of the
  basket. It's the pointer that has to be over the basket, which lights up for a mouse.
- The keyboard has no sideways tug. Only the pointer can pull a sheet aside or carry one off.
- Cloth doesn't collide. It passes through itself, other sheets and the posts, and where two sheets
  overlap, one is painted wholly over the other.

## The code

    stet run --watch                  # serves the page, and needs Node 22.15 or later
    stet prove --thorough
    stet test --thorough --scripts    # the page tests need Chromium, and test/ needs Python too
    stet release                      # writes the site to site/dist

| In site/src | What's there |
|-|-|
| rules/ | The three rules, in whole numbers |
| yard/ | Cloth, lines, wind, drying, the basket and your hand |
| child/ | Her cover, paths, poses and bulge, and how she shows herself |
| picture/ | Turning cloth into pixels |
| paint/ | Painting the canvas |
| engine.stet | The way in to the first four, which run as Wasm |
| The rest | The views, the frame loop, the pointer and the sound |

The page uses Stet's look and icons. It leaves extra/data_table, because the sheets' cards are seven
groups of controls in a strip, with nothing to sort or filter, and seven rows would crowd out the
yard. It leaves widgets/dialog, because the cards and the ending mustn't stop you from playing.
