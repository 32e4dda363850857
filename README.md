# Icing on the Turntable

This is a web page for people who like to watch cake decorating. A piping bag hangs over a turning
cake, and lets fall a thick thread of icing, which has weight and resists being stretched and bent.
That's all that makes its lines, waves, loops and coils. Warm coils slump into roses, and chilled
ones stack into towers.

## Running it

The page is written in Stet, whose pages are experimental, and has only been tried in Chromium. With
Node 22.15 or later, run this in the project's folder, and open http://127.0.0.1:8080.

    stet run --watch

## Your first cake

On a first visit, the page decorates a cake by itself. Watch that tour for as long as you like, and
then make a rose of your own.

1. Press **Coils** to set the sliders, and then **By hand** to stop the flow.
2. Drag **Spin** down to "still", and press **Scrape it back into the bag**.
3. Choose **Raspberry**, the second of the round colors, and drag **Warmth** up to 35 °C.
4. Press on the middle of the cake for four seconds, and let go.

The caption says "Slumping into a rose". Fifteen seconds later it says "The bag is resting", and
about 8,000 µL is laid down. **Take back** removes the rose, and **Put back** returns it. The
browser keeps your cake, so it's still there after a reload.

## What's proved and what's only tested

The physics works out where the icing should go, but can only change it through site/src/rules. The
proofs are about calls that finish, and these things are proved.

- The icing in the bag, in the air and laid down always adds up to 300,000 µL, and the page is given
  those amounts. As time passes, none goes back into the bag or comes up off the cake.
- Each step of the physics breaks the thread wherever it's too thin, and nowhere else. The figures
  below for its strength are proved too, give or take rounding.
- A piece lands on top of all that it overlaps, and no slump or melt takes it under older icing.
  That covers the figures below for what overlaps, and for how much height a piece adds.
- While a rope that's being ended joins the nozzle to the cake, the bag ignores its aim, and its
  flow gets no faster. The end of a press calls for that ending just when By hand is chosen.
- Scraping puts all of the icing in the bag. Undo, Switch back, Take back and Put back each return
  to a moment that really stood on the stand. All of it comes back but the flow, a sway and the
  stand's speed, including whether its rope was being ended.
- Take back goes to where the last stroke that counted began. Taking back any number of strokes, and
  then putting them all back, gives the moment that was left.

Some rules are checked on every call instead. A kept cake is only let onto the stand if its amounts
add up, no piece is under an older one, and its thread is nowhere too thin. A long piece of thread
stays whole if rounding would make a half too thin. A piece whose place or size isn't finite, or
that has no room to stay where it is, would panic.

The rest is only tested. That includes where the physics moves the thread and the bag, the patterns,
the picture, the layout and the absence of panics. What the page shows, what its buttons ask for,
and when it begins a stroke or tells the bag to end a rope are only tested too. So is the keeping:
that a cake is read back as it was written, when it's saved, and which tab's it is.

    stet prove          # proves the claims
    stet test           # runs the tests, and needs Chromium
    stet test --scripts # also runs those in test/, which stall Chromium's storage and crash its GPU
    stet release        # does the proving and testing, and writes the site to site/dist

## The rules

### The controls

- The tour goes on until you choose a setting or take the bag.
- Height, Squeeze and Spin decide the pattern, and each can take the rope through all four. The more
  rope there is for each bit of cake that passes, the more it has to buckle. Warmth decides whether
  it holds its shape.
- A recipe only sets the controls and moves the bag. The caption names what the rope really did.
- Pressing or dragging on the cake pipes there. With Poke it sways a tower, and with Melt it warms
  what's already laid. When the cake has the focus, the arrow keys move the bag, and the space bar
  uses the tool under it. Choose By hand first, to poke or melt there without piping.
- You can look from above, or save a picture. If the browser's graphics restart, the picture is
  whole again as soon as the browser restores its canvases.
- On a touch screen held sideways, from 568 by 320 up, the title, the caption, the hint and the
  stage's buttons are clear of each other and of the panel. Up to 704 wide, there's no hint, and
  Take back and Put back are just arrows.

### The icing

- There are 300,000 units, of a microliter each, and every one is in the bag, in the air or laid
  down. The last drop, of up to about 70 µL, stays in the nozzle and counts as in the air, even when
  the bag is empty. Slumping, melting and poking change none of the three amounts.
- The thread breaks only where it's thinner than its strength allows. That's a cross section of
  3 mm² when it's chilled, falling evenly to 1.5 mm² when it's warmest. A long piece is only ever
  divided into equal halves. Rope that has been laid never parts.
- New icing lands on top of whatever it overlaps. Two pieces overlap if, seen from above, their
  middles are closer than 85% of their two radii added together. A rope doesn't overlap its own last
  width and a half, which is under a centimeter and never reaches back past a break.
- A piece adds nearly its whole thickness to one that it's in line with, and at least 65% to one
  that it's half over. It lands at most its own radius above where it would rest, and moves no
  other.
- It lands within the rim, and moves less than 15 mm up or sideways in that step. Where it would
  have to climb more than 5 mm, it first moves aside, if that's a shorter way or the climb is over
  13 mm. If the room is over 13 mm away, it slides toward it in the air, by up to 13 mm a step.
- Laid icing may flatten, creep, and sink until its top is level with older icing that it overlaps.
  It never rises, creeps over the rim, or has its middle in the cake. A piece that a slump leaves
  above a hollow comes down, with all that's on it.

### Ending a rope

A rope ends on these occasions, and no other is pinched off or goes slack.

- With By hand chosen, the end of a press with Pipe ends its rope. Besides letting go, a press is
  ended by losing the focus, picking up another tool, returning to another moment or a reload.
- Taking the bag by hand, with a new press with Pipe or an arrow key, ends any rope that was left on
  it, such as the tour's or Steady's. That one ends where it hangs, and the press starts its own.
- If Undo or Switch back brings back a rope under Steady, In bursts or the tour, it ends where it
  hangs, unless the bag is being squeezed at that very spot.

So choosing By hand ends nothing. With Steady or In bursts, nor does letting go, and moving the bag
draws its rope along.

- The bag goes on toward the end of the stroke while its flow dies away, which takes a quarter of a
  second and at most 200 µL. Then it draws the rope out to a point, which breaks because it's too
  thin.
- Until then the bag follows neither the pointer nor the arrow keys, so the rope is never dragged.
  If it's squeezed again, the last of the flow stops at once, and it only waits for the few
  hundredths of a second that the pinch takes. The next rope starts at its own place, so a press
  that's over before the bag gets there pipes nothing.
- The rope's last centimeter goes slack, so that it lies down. On a bare cake that stands still, the
  rope's middle comes down along the stroke or within 25 mm of its end. On a pile that has spread
  wider it can creep further, and a turning stand carries it.
- Ending a rope is part of its stroke. A moment that comes back with its rope half ended, in any
  way, goes on ending it.

### Returning to another moment

- A scrape can be undone with **Undo** while its notice shows. So can the Undo, with **Switch
  back**.
- **Take back** returns to the moment just before the last stroke began, and so on through the last
  20. **Put back** returns to the moment at which Take back was pressed, until a new stroke counts.
  Their tooltips say which kind of stroke it is. Ctrl+Z or ⌘Z takes back, and with Shift puts back.
- A stroke begins with each press with Pipe or Melt, with each scrape, Undo or Switch back, and
  whenever the bag starts being squeezed by itself: Steady, a recipe, each burst, and so the tour.
  It lasts until the next begins. Changing to Steady or to a recipe begins one even if the bag
  doesn't pause, and choosing what's already chosen doesn't.
- A stroke counts only once it has itself squeezed out, melted, scraped or swapped some icing. One
  that never does is no stroke, so Melt on bare cake doesn't divide a steady flow. Strokes belong to
  one tab and one visit.
- Take back and Put back end the tour, choose By hand, end any press that's still held, and dismiss
  any Undo or Switch back notice.
- After any of the four buttons, the stand goes back to its angle but keeps its speed, and a sway
  doesn't come back. The tool, sliders, flavor, tip and view stay as they are. With By hand chosen,
  nothing leaves the bag, even if a press is still held, and it stays over its spot while the thread
  comes down and warm icing slumps. With Steady, In bursts or the tour, the flow goes on where it's
  aimed.

### Keeping the cake

- A reload or a later visit opens on the cake that was kept, with Pipe and By hand chosen and no
  tour, and with the sliders, flavor and tip as they were. If all of its icing was in the bag, the
  page opens with the tour.
- What comes back is one whole moment, at most two seconds before the page was left. No time passes
  while it's closed, and then the thread goes on falling and warm icing goes on slumping. A sway
  isn't kept, and nor is a scrape's Undo.
- The cake is written once a second while the icing moves or a setting changes, and when the tab is
  hidden. So while the icing is at rest, the stand's angle and the bag's place may be older than two
  seconds. The thread is at rest until it has come down by a millimeter, on average.
- The cake that's kept is that of the tab where you last worked. Work is piping, melting, scraping,
  returning to another moment, or changing a recipe, the flow, the flavor, the tip or a slider.
  Steering the bag with Steady or In bursts chosen counts as piping. One tab never changes another's
  stand.
- Nothing else takes the keeping, such as icing that flows, falls or slumps by itself, poking,
  looking, or starting or stopping the tour. So a tab that's only watched overwrites nothing.
- Choosing what's already chosen isn't work, and nor is a press that pipes or melts nothing. But in
  a visit that opened with the tour, any choice or any press with Pipe or Melt starts the keeping,
  unless you've worked in another tab since.
- If the browser won't keep the cake, the page says so once a visit, and goes on trying. If what was
  kept is damaged, or breaks a rule, the page says so and opens with the tour, and the next cake
  replaces it.
- If the browser hasn't handed the cake over in ten seconds, or refuses to, the page opens with the
  tour, and that visit keeps nothing. A notice says so, and that a reload may bring the cake back.
  It stays until it's dismissed.

## Its limits

The thread doesn't twist, and doesn't collide with itself in the air. Nor does it drape on a tower.
When any of it touches, all that hangs before that lands at once, which beside a tall tower is a
drop of up to 9 cm in one frame. After a drop or a melt, one laid piece can reach 8 cm, and is drawn
as a string that's far thinner than the thread could be.

A tower sways but never topples, so chilled icing can lean further than it would in a kitchen. The
sway is only in the picture, where the falling thread bends to follow it. So it never makes icing
miss, and a tall tower can lean about 3 cm, through its neighbor.

A stroke loses its start unless it's held still until the rope lands. Choosing a recipe may leave a
thin tail. After Switch back, the notice says "The cake is back." even over a bare stand.
High-contrast colors aren't supported.

The icing is painted without the GPU, so a crowded cake on a slow device is drawn less finely, and
then less often. Each stroke holds a whole copy of the cake, and a second while it's taken back.
The cake is kept as one file in the browser's IndexedDB, where a whole bag takes 1.4 MB, or 3.7 MB
if it's piped thin.

## The code

| In site/src | Has |
|-|-|
| rules | The bag, the thread, the heap and the history of strokes, with their claims |
| physics | How the thread falls and lands, how the heap slumps and sways, and the turntable |
| picture | The camera, and the painter for the icing |
| studio.stet, orders.stet | The calls through which the page runs those three, as Wasm |
| keepsake.stet | A cake as bytes |
| keeping | Which tab keeps its cake, when it's saved, and fetching it back |
| controls | The dials, the recipes, the tour, and when a rope ends |
| canvas | The stand and the bag, and putting the picture together |
| session.stet, views | The page's state, and its markup |

The page's tests share helpers.tests, and what tests measure on a cake is in physics/measures.tests.
A table in site/style.css says what each size of screen gets.

Of Stet's parts, the page uses the look, icons, toasts, tooltips and, for Ctrl+Z, shortcuts. The
space bar has its own handler, since it has to be held. It leaves extra/undo, where undoing a step
that was redone returns to the moment of the redo. Here the cake moves on by itself, and Take back
has to return to just before the stroke. The cake is too large for `storage.slot`, and both that and
`storage.records` would bring in other tabs' changes.
