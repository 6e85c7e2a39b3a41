# Behind the Washing

Seven wet sheets hang on sagging lines, and a child is hiding behind one of them. You see her only
as the shapes that she presses into the cloth. Water seeps down each sheet and drips from its hem,
so the corners dry first and start to flutter, and the lines rise as their load lightens.

It's a web page written in Stet, and drawn on a 2D canvas. Stet's pages are experimental, and this
one has been tried only in Chromium.

## Playing

- **Tug** a sheet by dragging it. Lift hers, and she scampers to another.
- **Wring** a sheet by choosing Wring, and then pressing and holding it.
- **Pull a peg** by clicking it, or drag on from it to pull a row. Click its ring to put it back.
- **Add wind** with the slider, to dry the sheets faster and blow her cover about.
- **Find her** by leaving her no sheet in reach. The day ends when the last drop has left the cloth.

**Sheets** shows each sheet's water and how much of her it would hide, and has buttons for playing
by keyboard. Sound is off until you turn it on. Nothing is saved. On a tall screen the wash goes on
three lines, and that's chosen again for each fresh wash.

## The rules

**Water is counted in whole drops, each in a cloth, fallen or evaporated.** A drop counts as fallen
from the moment that it leaves the cloth.

- Proved: no tick of the yard and no command makes or loses a drop, or puts one back in a cloth. No
  count is negative. The three totals that are handed to the page are the sums over the sheets, and
  add up to the whole.
- Proved: a drop that seeps goes to a lower patch that touches its own. It drips just when it's at an
  edge of the cloth and has nowhere lower to go. Wringing takes drops from anywhere.
- Only tested: that a wash has 10,000 drops, that the patches' heights follow the cloth, how fast
  water moves, and that the page prints the totals in the right places.

**The child always runs to the reachable sheet that hides the most of her.** A sheet is reachable
if it's up, isn't in your hand, and is within 5 m by a path through the gaps between sheets. What it
hides is counted at 100 spots on her standing figure, as you'd see her, with the cloth as it hangs
when she sets off. Of equals, she takes the one that she's been away from longest.

She stays put while her sheet is up and hides 75% of her. Below that she leaves if you're holding
it, or if another would hide 20 points more. Once she's running, she chooses again only if that
sheet falls or you take hold of it. If nothing is in reach she's found, and cheers for at least
three seconds.

- Proved: every run that she starts is to the best reachable sheet, by the figures that she has for
  cover and distance. The rule flushes her out when her sheet is lifted off her or falls, and has
  her give up only when nothing is in reach.
- Only tested: measuring that cover and distance, and her getting there.

**A sheet stays up as long as one peg holds it.**

- Proved: a sheet counts as up just when a peg holds it. Each step of a sheet's motion ends with its
  cloth pinned at the place of every peg that holds. No tick takes out a peg, so wind, weight and
  tugging can't.
- Only tested: that those places are on the line, that the rest of the cloth hangs from them, that
  it falls when the last peg goes, and that a click pulls the right peg.

The proofs are about calls that return, and don't rule out a panic. A test of rough, random play
looks for those. Fluttering, clinging, sagging, the drawing of the cloth and the controls are only
tested. The scenery was checked by eye. Tests run the sounds, but nobody has listened to them.
Cloth doesn't collide with itself, with other sheets or with the posts.

## The code

    stet run --watch                  # serves the page, and needs Node 22.15 or later
    stet prove --thorough
    stet test --thorough --scripts    # the page tests need Chromium
    stet release                      # writes the site to site/dist

| In site/src | What's there |
|-|-|
| rules/ | The three rules, in whole numbers |
| yard/ | Cloth, lines, wind, drying and your hand |
| child/ | Her cover, paths, poses and bulge |
| picture/ | Turning cloth into pixels |
| paint/ | Painting the canvas |
| engine.stet | The way in to the first four, which run as Wasm |
| The rest | The views, the frame loop, the pointer and the sound |

The page uses Stet's look and icons. It leaves extra/data_table, because the sheets' cards are seven
groups of controls in a strip, with nothing to sort or filter, and seven rows would crowd out the
yard. It leaves widgets/dialog, because the cards and the ending mustn't stop you from playing.
