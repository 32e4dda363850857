# Icing on the Turntable

A piping bag hangs over a turning cake. The icing is a thick thread with weight, which resists being
stretched and bent, and that's all that makes its lines, waves, loops and coils. Warm coils slump
into roses, and chilled ones stack into towers.

The page is written in Stet, whose pages are experimental. It has only been tried in Chromium.

    stet run --watch    # serves it on port 8080, and needs Node 22.15 or later
    stet prove          # proves the claims
    stet test           # runs the tests, and needs Chromium
    stet test --scripts # also runs those in test/, which stall Chromium's storage and crash its GPU
    stet release        # writes the site to site/dist

## Using it

The page decorates a cake by itself, until you change a setting or take the bag.

- **Height, Squeeze and Spin** decide the pattern. The more rope there is for each bit of cake that
  passes, the more it has to buckle. **Warmth** decides whether it holds its shape.
- **A recipe** only sets the controls and moves the bag. The caption names what the rope really did.
- **Press or drag on the cake** to pipe there. With **Poke** that sways a tower, and with **Melt** it
  warms what's already laid. When the cake has the focus, the arrow keys move the bag, and the space
  bar uses the tool under it. Choose **By hand** first, to poke or melt there without piping.
- You can look from above, save a picture, or scrape it all back into the bag, which can be undone
  while its notice shows. So can the Undo, with **Switch back**.
- After Undo or Switch back with By hand chosen, nothing leaves the bag, even if a press is still
  held, and it stays over its spot on that cake while the thread comes down. With Steady, In bursts
  or the tour, the flow goes on where it's aimed. The rope that came back ends where it hangs,
  unless the bag is being squeezed at that very spot. The stand keeps its speed, and a sway doesn't
  come back.
- **Take back** and **Put back** undo and redo a stroke. Their tooltips say which kind it is.
- On a touch screen held sideways, from 568 by 320 up, the title, the caption, the hint and the
  stage's buttons are clear of each other and of the panel. Up to 704 wide, there's no hint, and
  Take back and Put back are just arrows.
- If the browser's graphics restart, the picture is whole again as soon as it restores its canvases.

## Letting go

- With By hand chosen, the end of a press with Pipe ends its rope, by the pointer or the space bar.
  So does whatever else ends the press: losing the focus, picking up another tool, Take back or a
  reload. With Steady or In bursts it ends nothing, and nor does choosing By hand.
- Taking the bag by hand, by a new press with Pipe or an arrow key, ends any rope that was left on
  it, such as the tour's or Steady's. That one ends where it hangs, and the press starts its own.
  With Steady or In bursts chosen, moving the bag draws its rope along.
- The bag goes on toward the end of the stroke while its flow dies away, which takes a quarter of a
  second and at most 200 µL. Then it pinches the rope off. That's no cut: it draws the rope out to
  a point, which breaks because it's too thin. The last drop stays in the nozzle.
- Until then the bag follows neither the pointer nor the arrow keys, so the rope is never dragged.
  If it's squeezed again, the last of the flow stops at once, and it only waits for the few
  hundredths of a second that the pinch takes. The next rope starts at its own place, so a press
  that's over before the bag gets there pipes nothing, however soon it came.
- The rope's last centimeter goes slack, so that it lies down, and doesn't topple like a pole or
  stick out. On a bare cake that stands still, the rope comes down along the stroke or within 25 mm
  of its end. On a pile that has spread wider, it can creep further. A turning stand carries it.
- Ending a rope is part of its stroke. A moment that comes back with its rope half ended, by either
  button, Undo or a reload, goes on ending it.

## Taking back a stroke

- A stroke begins with each press with Pipe or Melt, with each scrape, Undo or Switch back, and
  whenever the bag starts being squeezed by itself: Steady, a recipe, each burst, and so the tour.
  It lasts until the next begins. Changing to Steady or to a recipe begins one even if the bag
  doesn't pause, and choosing what's already chosen doesn't.
- It counts only once it has itself squeezed out, melted, scraped or swapped some icing. One that
  never does is no stroke, and doesn't end the one before. So Melt on bare cake doesn't divide a
  steady flow.
- **Take back** returns to the moment just before the last stroke began, and so on through the last
  20. **Put back** returns to the moment at which Take back was pressed, until a new stroke counts.
  Ctrl+Z or ⌘Z takes back, and with Shift puts back.
- After either, nothing leaves the bag, which stays over its spot, while the thread comes down and
  warm icing slumps. The tour ends, By hand is chosen, a press that's still held does nothing more,
  and any Undo or Switch back notice goes. The tool, sliders, flavor, tip and view stay as they are.
  The stand goes back to its angle but keeps its speed, and a sway doesn't come back.
- Strokes belong to one tab and one visit, so a cake that comes back after a reload has none.

Each stroke keeps a whole copy of the cake, and a second while it's taken back. In Chromium, with a
whole bag and 20 strokes, either button's cake was drawn within 50 ms, and a frame in which a stroke
began took no longer than the others, at about 30 ms.

## Keeping the cake

- The browser keeps the cake on the stand. A reload or a later visit opens on it, with Pipe and By
  hand chosen and no tour, and with the sliders, flavor and tip as they were. If all of its icing
  was in the bag, the page opens with the tour.
- What comes back is one whole moment, at most two seconds before the page was left. No time passes
  while it's closed, and then the thread goes on falling and warm icing goes on slumping. A sway
  isn't kept, and nor is a scrape's Undo.
- While the icing is at rest and no setting changes, nothing is written until the tab is hidden, so
  the stand's angle and the bag's place may be older than that. The thread is at rest until it has
  come down by a millimeter, on average. A save that the browser refused is still tried again.
- The cake that's kept is that of the tab where you last worked. Work is piping, melting, scraping,
  Undo, Switch back, taking or putting back, or changing a recipe, the flow, the flavor, the tip or
  a slider. Steering the bag with Steady or In bursts chosen counts as piping.
- Icing that flows, falls or slumps by itself is saved by that tab, but never takes the keeping from
  another. Nor does poking, looking, starting or stopping the tour, choosing what's already chosen,
  or a press that pipes or melts nothing. One tab never changes another's stand.
- Until you work in it, a tab overwrites nothing, so if you only watch a cake that came back, the
  next reload opens on the same moment. In a visit that opened with the tour, any choice or any
  press with Pipe or Melt starts the keeping too, unless you've worked in another tab since.
- If the browser won't keep the cake, the page says so once a visit, and carries on. If what was
  kept is damaged, or breaks a rule, the page says so and opens with the tour, and the next cake
  replaces it.
- If the browser hasn't handed the cake over in ten seconds, or refuses to, the page opens with the
  tour, and that visit keeps nothing. A notice says so, and that a reload may bring the cake back.
  It stays until it's dismissed.

The cake is one file in the browser's IndexedDB. It's written once a second while the icing moves
or a setting changes, and when the tab is hidden. A whole bag of about 9,400 pieces takes 1.4 MB. In
Chromium, writing that added 4 ms to a frame of 29, and it was back 0.3 seconds after a reload.
Piped thin, into about 24,000 pieces, the figures were 3.7 MB, 8 ms in 52, and 0.5 seconds.

## The rules

The rules are in site/src/rules. The physics works out where the icing should go, but can only
change it through them.

**Every unit of icing is in the bag, in the air or laid down.** There are 300,000, of a microliter
each. The last drop, of up to about 70 µL, stays in the nozzle and counts as in the air, even when
the bag is empty. So "Laid down" never gets to 300,000.

- Proved: the three amounts always add up to that, and the tally that the page is given in each
  frame reports each of them. As time passes, none goes back into the bag or comes up off the cake.
  Landing moves just that piece's units, and slumping, melting and poking move none.
- Proved: scraping puts it all in the bag. Undo brings back exactly the icing that was scraped, with
  the stand at its angle and the bag at rest in its place, and keeps the cake that it takes off the
  stand. That's about the moment of the Undo. What the bag does next is only tested.
- Only tested: that the page shows the tally, that its buttons ask for the right cake, and that the
  bag empties as fast as the slider says.

**The thread breaks only where it's thinner than its strength allows.** That's a cross section of
3 mm² when it's chilled, falling evenly to 1.5 mm² when it's warmest. The rule is about the thread
in the air. Rope that has been laid never parts, though after a drop or a melt one piece can reach
8 cm, and is drawn as a string that's far thinner than the thread could be.

- Proved: a piece is too thin just when its volume divided by its length is under that figure, give
  or take rounding.
- Proved: each step of the physics moves the thread, and then cuts every piece that's too thin, and
  no other. Nothing else in a step adds a break, and nor does melting. Moving a piece changes
  neither its volume nor its warmth, and landing one stretches no other.
- Proved: a long piece is only ever divided at its middle, into equal halves.
- Checked on every call: that rounding makes neither half too thin. If it would, the piece stays
  whole.
- Only tested: where the physics moves the thread, and so when it gets thin, and that the picture
  keeps it in the nozzle while a tower sways.

**A rope that's been let go of isn't dragged.** Pinching it off only stretches the thread, so the
proofs above cover its break too.

- Proved: the end of a press counts as letting go just when By hand is chosen. Telling the bag to
  end its rope starts that ending, and doesn't itself change any icing, or begin, count or lose a
  stroke.
- Proved: while a rope that's being ended still joins the nozzle to the cake, the bag ignores where
  it's aimed, and its flow gets no faster.
- Only tested: that the page tells it to, on letting go, on taking the bag by hand and after Undo,
  and that the ending goes on after Take back, Put back or a reload. So is that the bag heads for
  the end of the stroke, even if another tap comes, and that a rope which hasn't reached the cake
  yet isn't dragged either.
- Only tested: that no other rope is pinched off or goes slack, such as Steady's while it flows.
- Only tested: how soon the bag is free, how much more leaves it, where the rope comes down, and
  when and where the next starts. Over about 640 random presses, which emptied five bags, the bag
  was always free within 0.3 seconds, and at most 160 µL followed. The 25 mm is measured to the
  rope's middle. In 3,000 quick flicks, mostly from high up, the middle swung at most 24 mm past the
  end of the stroke, and the edge just over 26.
- Checked by hand, when letting go was added: that the tour and each recipe laid exactly the icing
  that they did before.

**New icing lands on top of whatever is already there.** Two pieces overlap if, seen from above,
their middles are closer than 85% of their two radii added together. Any further apart they only
brush, and may lie side by side, so two ropes that are 5 mm wide can share 0.75 mm. Nor is a rope
over its own last width and a half, with which it's one body. Icing that sinks level with older
icing is still on top, so a slump may leave no height between their tops, but goes no further.

- Proved: those figures, to a thousandth of a width, for any piece that's at least 0.002 mm wide.
  The length of its own that a rope lets off is always under a centimeter, counted back from the
  piece that's landing, and after a break it lets off nothing that was laid before.
- Proved: a piece lands straight above or below where it was, and moves no other. It isn't in the
  cake, and its top is no lower than that of any icing that it overlaps. It adds nearly its whole
  thickness to a piece that it's in line with, and at least 65% to one that it's half over. It's at
  most its own radius above where it would rest.
- Proved: however it slumps or melts, a piece's top is never lower than that of an older piece that
  it overlaps, and its middle never sinks into the cake. It never rises, or creeps to where it would
  hang over the rim. Within those limits, it's free to flatten, sink and creep.
- Checked on every call: that a piece's position and size are finite, and that one which can't creep
  has room to stay where it is. Either would panic.
- Only tested: that a piece lands where it fell, or close beside. In the step in which it lands, it
  rises by less than 15 mm and moves less than 15 mm sideways, and it ends up within the rim. Where
  it would have to climb more than 5 mm, the physics first moves it aside, if that's a shorter way
  or the climb is over 13 mm. Deep among towers, the room can be over 13 mm away. It then slides
  toward it in the air, by up to 13 mm a step, and lands in a later step.
- Only tested: that a piece which a slump leaves above a hollow then comes down, with all that's on
  it, and that the picture shows new icing on top and out of the cake, even while it sways.

**A cake that comes back is exactly one that stood on the stand.**

- Proved: whatever the browser hands over, a cake is only put on the stand if its three amounts add
  up to 300,000, no piece is under an older one, and its thread is nowhere too thin. Those are
  checked each time that one is read. The proofs above then hold for it too, so new icing lands on
  top of it.
- Proved: laid pieces that keep the rules are put back unchanged, and readying a cake to go on
  changes none of its icing.
- Only tested: that what's read is what was written, that a real cake is never refused, and that it
  goes on falling and slumping as it would have. So are the checksum that refuses a damaged cake,
  that a forged one can't break the page, when a cake is saved, which tab's it is, and that a visit
  which wasn't handed its cake keeps nothing.

**Taking back and putting back give a moment that really stood on the stand.**

- Proved: the history only ever holds moments that stood there, so their three amounts add up to
  300,000. Either button puts one back with its icing, angle and bag unchanged, except that the bag
  is at rest. So neither breaks a thread, and new icing lands on top of that moment's icing.
- Proved: Take back goes to where the last stroke that counted began. However many strokes are taken
  back, putting them all back gives exactly the moment that was left, and they can all be taken back
  again. That holds however the cake has moved on between the presses, short of a new stroke.
- Proved: a stroke that counts is added to the last 19, and ends the chance to put back. Beginning
  one, poking, or letting time pass while nothing leaves the bag loses none.
- Only tested: when the page begins a stroke, and whether piping, melting or a swap makes it count.
  So is the rest of what the buttons do: that the bag then stays shut and over its spot, the keys,
  the tooltips, the notices, the keeping, and where the buttons sit. Their speed was timed by hand.

The rest is only tested: that each of the three sliders can take the rope through all four
patterns, that warm coils slump into roses, the swaying, the picture and the controls. So is the
absence of panics, and the proofs are about calls that finish.

## What it leaves out

The thread doesn't twist, and doesn't collide with itself in the air. Nor does it drape on a tower.
When any of it touches, all that hangs before that lands at once, which beside a tall tower is a
drop of up to 9 cm in one frame.

A tower sways but never topples, so chilled icing can lean further than it would in a kitchen. The
sway is only in the picture, where the falling thread bends to follow it. So it never makes icing
miss, and a tall tower can lean about 3 cm, through its neighbor.

A stroke loses its start unless it's held still until the rope lands. Choosing a recipe may leave a
thin tail. High-contrast colors aren't supported.

The icing is painted without the GPU, so a crowded cake on a slow device is drawn less finely, and
then less often.

## The code

| In site/src | Has |
|-|-|
| rules | The bag, the thread, the heap and the history of strokes, with their claims |
| physics | How the thread falls, how the heap slumps and sways, and the turntable |
| picture | The camera, and the painter for the icing |
| studio.stet | The calls through which the page runs those three, as Wasm |
| keepsake.stet, keeper.stet | A cake as bytes, and when the browser is given it |
| controls | The dials, the recipes and the tour |
| canvas | The stand and the bag, and putting the picture together |
| session.stet, views | The page's state, and its markup |

Of Stet's parts, it uses the look, icons, toasts, tooltips and, for Ctrl+Z, shortcuts. The space bar
has its own handler, since it has to be held. It leaves extra/undo, where undoing a step that was
redone returns to the moment of the redo. Here the cake moves on by itself, and Take back has to
return to just before the stroke. The cake is too large for `storage.slot`, and both that and
`storage.records` would bring in other tabs' changes.
