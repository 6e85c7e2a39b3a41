# Behind the Washing

This is a web page for anyone who misses running through laundry. Seven wet sheets hang on sagging
lines, and a child is hiding behind one. Water seeps down each sheet and drips from its hem, so the
corners dry first and flutter, and the lines rise as their load lightens. You dry the sheets, fold
them into the basket, and find her by taking away her cover.

It's written in Stet, and drawn on a 2D canvas. Stet's pages are experimental, and this one has been
tried only in Chromium.

## Start here

You need Stet, and Node 22.15 or later. Run this in the project's folder, and then open
http://127.0.0.1:8080.

    stet run --watch

To get your first sheet into the basket:

1. Press **Sheets**, at the bottom right, and find the card called "Yellow daisies".
2. Press **Fold** on that card. The sheet is wet, so the caption under the yard says "Not yet".
3. Press **Wring** on the card about once a second. In ten seconds or so the card says "Dry", and
   the sheet has a green check.
4. Press **Fold** on the card again. The sheet flies to the basket, which now says "1 of 7".

You can also play in the yard itself, with the three tools below it.

- Choose **Tug**, and drag a sheet to lift it. If it's hers, she scampers to another.
- Choose **Wring**, and press and hold a hanging sheet. A loose one is picked up, as with Tug.
- Choose **Fold**, and press a sheet that has a green check. Or unpeg it and carry it to the basket.
- With any tool, click a peg to pull it, or its ring to put it back. Drag on from it to do a row.
- With any tool, press the basket to hang out its top sheet.
- Add wind with the slider, to dry the sheets faster and blow her cover about.

The cards work by keyboard. Each gives its sheet's water and how much of her it would hide, or says
"Too little cover" if it's in reach, isn't hers and would hide under half. Lift and Wring hold their
sheet until three seconds after their last press, and a folded sheet offers only "Hang out". Sound
is off until you turn it on, and nothing is saved.

## The rules

The first three are from the owner's brief, SPEC.md.

### Water is counted in whole drops, each in a cloth, fallen or evaporated

A wash has 10,000 drops. A drop seeps to a lower patch of the cloth next to its own, and drips when
it's at an edge with nowhere lower to go. A patch's height is that of its middle as the cloth hangs,
in whole millimeters. Wringing squeezes drops from anywhere in that one sheet. A drop counts as
fallen from the moment that it leaves the cloth, and never goes back.

### The child always runs to the reachable sheet that hides the most of her

A sheet is *reachable* if it's up, isn't in your hand, and is within 5 m by the shortest path that
goes straight through the middles of the gaps between sheets. It's *cover* if it's reachable and
would hide at least 50% of her, and she never sets off for any other. That's counted at 100 spots on
her standing figure, as you'd see her, with the cloth as it's drawn when she sets off. Of equals,
she takes the one that she's been away from longest, and a run that she's turned back from isn't a
visit. Her place is below the middle of the sheet's pegs.

She looks round six times a second, and stays put while her sheet is up and hides 75% of her where
she stands. Below that she leaves if you're holding it, if some cover would hide 20 points more, or
if it has hidden under 50% at six looks running. A look at 50% or more starts that count again, and
so does arriving at a sheet. If her own sheet has swung aside, it may still be the best cover, and
then she runs to it. Once she's running, she chooses again only if that sheet falls or you take hold
of it.

She's *found* when she has to leave or choose again, and there's no cover. She cheers for at least
three seconds, and then until there's cover, which may be her old sheet. That's one find, even if it
was the wind's doing. Her face shows within a second, since she ducks under the line of any sheet
that's in its way. She ducks back before she runs, so her reach is counted from where she was found.

While she hides, she shows only as a bulge in the cloth. A print fades where she stretches it, so
that her head and hands read in every fabric. She has seven shapes. Behind a sheet on one peg or on
two neighboring pegs, she makes four others that keep her arms in, each with its own caption.

### A sheet stays up as long as one peg holds it

Apart from folding and hanging out, a peg goes in or out just when you use its checkbox, pick it
with a press, or drag past it from another peg. A drag does to each peg what it did to the first.
Wind, weight, tugging, lifting and wringing never move one.

A sheet with no peg is *loose*, and no wind takes it out of the picture for good. It glides back to
the part of the yard that every screen shows, so opening Sheets or resizing the window can't lose
it. From five seconds after it was last held or pegged, all of its check and at least nine tenths of
its cloth are in the picture, though other things may stand in front.

### A press picks what you see under it

It picks the first of these that's there. Distances are at the front line's scale.

1. With Fold chosen, it picks a sheet whose check is in view. Only another sheet, its check or the
   basket hides a check, so a peg or a line across it doesn't.
2. It picks a peg or a ring within 17 cm, which is also how near a drag has to pass.
3. It picks the basket if it's *over the basket*, which means anywhere in the space that the basket
   and a full pile take up.
4. It picks the sheet whose cloth or check is in view.
5. Where no sheet shows, it picks one that's within 9 cm.

A press goes through the child, the posts, the long grass and a sheet that's flying to the basket.

Only what a press would pick lights up. The basket is lit just while the mouse is over it, whether
or not you're carrying a sheet, and even if the yard moves under a mouse that's at rest. A finger
lights nothing.

### Only a dry sheet goes in the basket, and the day ends when all seven are in

Every sheet is in just one place: on its line, loose, or in the basket. It goes in when it has no
drops and you use its button, pick it with Fold, or carry it and let go over the basket. *Carrying*
means holding it loose with the pointer, and a carry that's interrupted, as by leaving the window,
folds nothing. The sheet loses its pegs and its rings, and counts as on top of the pile at once.
Nothing can peg, lift, tug or wring it there, and she treats it as one that has fallen.

Hanging a sheet out puts it back in its own place on four pegs, and leaves the rest of the pile in
order. Folding and hanging out both let go of whatever you held, change no count of water, and move
no other sheet's pegs.

A wet sheet is refused, and the caption says how many drops it had, for three seconds or until it's
dry. It drops if you were carrying it. Nothing else changes, so a sheet that a button holds stays
held, as it does if you press an empty basket.

With all seven in, the ending comes once she's found, which is by her next look, and it counts that
find. It gives the time played until the last fold, rounded down to a second. That's the yard's own
time, which stops while the tab is hidden. While the ending shows, the goal says "That's the washing
done.", and "Another wash" starts over. Hanging a sheet out takes the ending away until all are in
again. A fresh wash starts the time afresh, and keeps the wind, the tool, the sound and Sheets.

### A turn of the screen carries on the same day

The wash hangs on three lines when the window's width is under four fifths of its height, and
otherwise on two. It has the layout that fits by half a second after the window last changed.
Opening or shutting Sheets never changes that, and a new size with the same layout only rescales the
yard.

A turn keeps the time, the wind, the tool and the sound. Each fabric jumps to its place in the other
layout with its water, its pegs and its puddles, and the cards take that layout's order. The pile
keeps its order. A loose sheet is in the picture at once, below its new place, wherever you'd left
it. She goes with the sheet that she's behind, lands behind the one that she's running to, or cheers
on at the one that she was nearest to.

A turn lets go of whatever you held in the yard, and a pointer that's still down does nothing there
until you press again. A held wind slider stays held, and the cards needn't scroll to the one that
has the focus.

### The washing stays in view

From 360 by 550 upright and 740 by 360 sideways, at the browser's usual text size, the title, the
ledger and the ending cover no peg and no sheet at rest on its line, with Sheets open or shut. They
shrink to fit the sky, and on a narrow screen the ending takes the title's place. On a low screen
the cards go beside the yard, so that the three counts never scroll away. The goal shows on every
screen, though on a small one it gives way while Sheets is open.

The basket is always in view, at least 40 pixels wide, and clear of the words, the pegs and the
sheets at rest on their lines. It stands beside the front line's left post, or in front of that
where there's no room. It's never cover, and never hides her face. Its count is on the grass to its
right, clear of the wicker, the pile and those sheets.

If the browser restarts its graphics, the same day goes on. Within a second of the picture coming
back, the yard looks as it would have.

## Limits

- She may miss a brief tap between looks, and doesn't choose again in mid-run just because her sheet
  gets worse.
- The gaps are those of the fully pegged wash. So she goes round a sheet that's down, and through
  one that dangles in a gap.
- The layouts have different distances, so a turn can change which sheets she can reach.
- Cover is measured without her pigtails or outstretched arms. So a hand can show while a card says
  100%, beside a sheet that's blown or pulled aside, or on three pegs even in still air.
- A wet sheet on the grass dries very slowly, and can't be wrung, until it's pegged up again.
- A loose sheet can land behind the basket or its count, mostly on a phone, where they're in front
  of the line. A front sheet can hide the check on one that's on the grass behind.
- A carried sheet stays at its own line's depth and between its posts, so it may stop short of the
  basket. It's the pointer that has to be over the basket.
- A double click is two presses, so after a fold the second picks whatever was behind that sheet.
- The keyboard has no sideways tug. Only the pointer can pull a sheet aside or carry one off.
- Cloth doesn't collide. It passes through itself, other sheets and the posts, and where two sheets
  overlap, one is painted wholly over the other.
- Under 15 frames a second the yard and its clock run slow, and so does every time given here.
- Smaller screens and larger text aren't promised.

## What is proved

The yard moves in *ticks*, sixty to the second, and she looks round on every tenth. A *command* is
one thing that you do, such as a press, a drag or a card's button. A *frame* carries out the waiting
commands, runs the ticks that are due, and draws the result. Each proof is about one tick, command
or turn of the screen, unless it names a frame.

- **Water.** No tick, command, turn or frame makes or loses a drop, or puts one back in a cloth. No
  count is negative, each card's count is its own sheet's, and the three totals are the sums over
  the sheets. Drops seep and drip only as the rule says. Only the sheet that's being wrung is
  squeezed, and only the Wring tool or a Wring button begins that.
- **The child.** At each look she stays, runs, turns back or is found just as the rule says, going
  by her figures for cover and distance. Those are taken afresh, from where she stands and from the
  yard as it is then. She makes no choice between looks, is never still hiding after six looks
  running at under 50%, and never becomes found while there's cover. A run ends only at her place
  behind that sheet, and a find lasts at least three seconds. She remembers the sheet that she's
  behind as her latest, and keeps her memory of the rest.
- **Pegs.** A sheet counts as up just when a peg holds it, on its card too. Each tick ends with the
  cloth pinned to its own line at every peg that holds. A command moves a peg just as the rule says,
  and a press or a drag has to come within 17 cm of it. No tick moves one, and nor does a frame in
  which you do nothing.
- **Presses.** A press over the basket picks the basket, unless it picks a peg. Elsewhere, a press
  on the sheet that's found to be in view picks that sheet or a peg, and never a peg if it's on that
  sheet's check with Fold chosen.
- **The basket.** A sheet goes in, comes out or is refused just when the rule says. Each of those
  does what the rule says to the pile, the pegs and your hand, and leaves the water and the child
  alone. After every frame, a sheet in the basket has no drop and no peg, and isn't in your hand.
  She never sets off for one, and no look leaves her behind one or running to one. The caption gives
  the latest refusal just while that's under 180 ticks old and its card shows a drop. There's an
  ending just when all are in and she's found, and it's timed to the last fold, in whole seconds.
- **A turn.** The layout that's chosen for a size has three lines just when the rule says so. Each
  fabric gets its own place, pinned by any pegs that it has, and keeps its water patch by patch, its
  pegs and its layer of the pile. The time is unchanged, and your hand is empty. She's hiding,
  running or found as she was, at her place behind the same fabric if she has one. She keeps her
  memory, her counts of finds and of looks in plain view, and the time that she's cheered for.

The proofs don't rule out a crash. Indexes, overflow and `require` lines are checked as the page
runs, and a test of rough, random play looks for failures.

## What is only tested

Everything else is only tested, including these things that the proofs take on trust.

- **The page.** Tests check that a frame does its three jobs and nothing else, that ticks keep pace
  with the clock, that each control sends the right command, and that the page shows the right
  figures and words.
- **Water and cloth.** Tests check that a wash has 10,000 drops, that water moves at all and how
  fast, and where it's seen. They cover the pegs' spacing, and how cloth hangs, flutters, clings and
  falls. A loose sheet's glide into sight is tried in random winds, hauls and orders of pegs.
- **The child.** Her figures for cover are compared with the drawn cloth, and those for distance
  with a search of every gap. Tests also cover her place, her running, her face and her bulge. In
  still air, no arm shows beside a sheet on one peg whose card says that it hides all of her, or on
  two neighboring pegs at 96% or more.
- **Presses.** Finding the sheet or check that's in view is compared with the drawn pixels, in
  random tangles. Tests also cover turning a pixel into a place, that a press on a peg does pick it,
  the 9 cm, the lights and the cursor.
- **The basket.** Tests cover which holds count as carrying, that a sheet stays held until the end
  of a refused press, the check, the rings and the keyboard's focus. They check that a folded sheet
  shows in the pile within a second, that one hung out is spread in its place, and the ending's
  timing and number of finds.
- **A turn.** Tests cover the half second, on their own clock, and that a press then picks what's
  drawn. They also cover the pointer that's still down, the controls, the cards, the cloth's shape,
  a loose sheet, the puddles, a refusal's caption and where she cheers.
- **The view.** The words and the basket are measured on over a hundred sizes of screen. A script
  crashes Chromium's GPU process, blanks each canvas, and compares the result with undisturbed play.

The scenery, the wicker, the fabrics in the pile and the goal against the trees were only checked by
eye. Tests run the sounds, but nobody has listened to them. No test checks that the pointer is
ignored between a turn and the next frame, since the test browser leaves no room for that.

## The code

    stet prove --thorough
    stet test --thorough --scripts    # the page tests need Chromium, and test/ needs Python too
    stet release                      # writes the site to site/dist

| In site/src | What's there |
|-|-|
| rules/ | The brief's three rules, in whole numbers |
| yard/ | Cloth, lines, wind, drying, the basket, your hand and what a press picks |
| child/ | Her cover, paths, poses and bulge, and how she shows herself |
| picture/ | Turning cloth into pixels |
| paint/ | Painting the canvas |
| engine.stet | The way in to the first four, which run as Wasm |
| The rest | The views, the frame loop, the pointer and the sound |

Tests sit beside the code that they're about, and those that open the page are directly in site/src.
They share helpers.tests, and the rest share yard/helpers.tests.

The page uses Stet's look and icons. It leaves extra/data_table, because the sheets' cards are seven
groups of controls in a strip, with nothing to sort or filter, and seven rows would crowd out the
yard. It leaves widgets/dialog, because the cards and the ending mustn't stop you from playing.
