# Icing on the Turntable

A piping bag hangs over a turning cake. The icing is a thick thread with weight, which resists being
stretched and bent, and that's all that makes its lines, waves, loops and coils. Warm coils slump
into roses, and chilled ones stack into towers.

The page is written in Stet, whose pages are experimental. It has only been tried in Chromium.

    stet run --watch    # serves it on port 8080, and needs Node 22.15 or later
    stet prove          # proves the claims
    stet test           # runs the tests, and needs Chromium
    stet release        # writes the site to site/dist

## Using it

The page decorates a cake by itself, until you change a setting or take the bag.

- **Height, Squeeze and Spin** decide the pattern. The more rope there is for each bit of cake that
  passes, the more it has to buckle. **Warmth** decides whether it holds its shape.
- **A recipe** only sets the controls and moves the bag. The caption names what the rope really did.
- **Press or drag on the cake** to pipe there. With **Poke** that sways a tower, and with **Melt** it
  warms what's already laid. When the cake has the focus, the arrow keys move the bag, and the space
  bar uses the tool under it.
- You can look from above, save a picture, or scrape it all back into the bag, which can be undone
  while its notice shows. The cake isn't kept after a reload.

## The rules

The rules are in site/src/rules. The physics works out where the icing should go, but can only
change it through them.

**Every unit of icing is in the bag, in the air or laid down.** There are 300,000, of a microliter
each.

- Proved: the three amounts always add up to that, and the tally that the page is given reports
  each of them. Landing moves just that piece's units to the cake, and slumping changes none.
- Only tested: that the page shows the tally, and that the bag empties as fast as the slider says.
  The last drop in the nozzle counts as in the air.

**The thread breaks only where it's thinner than its strength allows.** That's a cross section of
3 mm² when it's chilled, down to 1.5 mm² when it's warm.

- Proved: the check for breaks cuts every piece that's too thin, and no other. Squeezing, moving,
  dividing and landing the thread add no break.
- Only tested: the formula for "too thin". The rule is about the thread in the air, and rope that
  has been laid never parts.

**New icing lands on top of whatever is already there.**

- Proved: as a piece lands, its top is no lower than that of any icing that it overlaps, and it
  isn't in the cake. It's at most its own radius above where it would rest.
- Only tested: the formula for what overlaps, and for how much height a piece adds. Icing is soft,
  so two ropes whose edges just brush lie side by side. Nor is a rope over its own last centimeter,
  with which it's one body.

The rest is only tested: that each of the three sliders can take the rope through all four
patterns, the slumping, the swaying, the picture and the controls. So is the absence of panics, and
the proofs are about calls that finish.

## What it leaves out

The thread doesn't twist, and doesn't collide with itself in the air. A tower sways but never
topples, so chilled icing can lean further than it would in a kitchen. The icing is painted without
the GPU, so a crowded cake on a slow device is drawn less finely, and then less often.

## The code

| In site/src | Has |
|-|-|
| rules | The bag, the thread and the heap, with their claims |
| physics | How the thread falls, how the heap slumps and sways, and the turntable |
| picture | The camera, and the painter for the icing |
| studio.stet | The calls through which the page runs those three, as Wasm |
| controls | The dials, the recipes and the tour |
| canvas | The stand and the bag, and putting the picture together |
| session.stet, views | The page's state, and its markup |

Of Stet's parts, it uses the look, icons and toasts. It leaves widgets/shortcuts, which runs a
command on a press, since the space bar has to be held. It leaves extra/undo too, since the one
step that can be undone belongs to its toast, and there's no history.
