# Reviews

## 2027-01-08, of 438efbf

Places are in millimeters from the middle of the cake. The bug and both questions were seen in the
built page, in Chromium.

### Bug: Undo drags a rope across the cake that it brings back

**Input.** Open the page, and watch the tour for eight seconds. Press "Scrape it back into the bag"
and "Stop the show", and set Spin to 0. Press at (-50, -30) for two seconds, and wait four. Press
Undo, and touch nothing more.

**Right answer.** The ring of coils is back, and its thread comes down by the end of the ring.
README.md says that Undo brings back exactly the cake that was scraped. By hand is chosen and
nothing is pressed, so nothing should leave the bag or be drawn on the cake.

**What it did.** The ring came back, and the bag at once flew to (-50, -30), where the other cake
had last been pressed. That laid a straight rope, about 13 cm long, across the middle of the cake,
while the caption said "The bag is resting".

It's the same without the tour. On a still cake, scrape while Steady pipes at (-55, -30), choose By
hand, pipe at (55, -30), and press Undo. A rope joined the two places, and 96 µL more left the bag,
which ended at 292,736 µL. Going back to the same scrape with Take back left it at 292,832 µL. A
cake that was at rest when it was scraped came back with just its own amounts.

### For the owner to decide

Both follow from what README.md says, so they aren't counted as bugs.

1. **Should a kept cake be replaced without warning by one that nobody meant to keep?**
   - In one tab, pipe a dollop at 35 °C, and two seconds later open a second tab. Decorate there (I
     laid 26,780 µL), and close it. The first tab shows again, and its dollop goes on slumping, which
     counts as a change. With nothing touched, the next visit had only that dollop, of 3,324 µL. The
     second tab's cake was gone for good.
   - If the browser takes over ten seconds to hand the cake over, the page says that it couldn't be
     brought back, and starts the tour. The cake is still whole, and a reload would get it, but the
     notice doesn't say so. Choosing a flavor then replaced it with the tour's. I caused the delay
     by keeping the database busy from another tab.
2. **Should a stroke that moves off at once start where it was pressed?** The ticket says that a
   press "starts a new rope at its own place", but its cases all hold still for a second first. Draw
   its "HI" (case 4) without those pauses, and the top half of each upright is missing, so it can't
   be read. With the bag at (-50, -30) and that case's settings, a drag from (50, 30) to (50, -30)
   laid nothing within 21 mm of the press if it took two seconds, or within 41 mm if it took one.
   In a quarter of a second it piped nothing at all. The page's hint doesn't say to wait.

### What else was tried, and held

- In Chromium: 376 random presses, choices, scrapes, runs of Take back and Put back, and reloads,
  with the amounts adding up after each. A whole bag through a reload. Undo and Switch back, letting
  go outside the canvas, two mouse buttons at once, Ctrl+Z with nothing focused, thin rope across
  coils, and windows from 1 by 1 to 3840 by 2160.
- On the same rules and physics, built as a native program: 90 cakes of up to 90 random presses,
  with melting and Steady among them, many crowded on one spot or the rim. None panicked or was
  refused when read back, no icing stuck in the air, and the bag was always free within 0.3 seconds.
- Also natively: letting go after 0.1 to 12 seconds at 96 settings of the sliders, and about 8,000
  flicks on a bare cake. A flick's rope stayed within 25 mm. Two presses of about 12 seconds reached
  26 and 27 mm on their own piles, as README.md allows.

### What's called proved

In a scratch copy I made these five slips together, and all 194 claims were still proved. README.md
now says that those parts are only tested.

- The bag steps away from where it's headed.
- A second tap moves the end of the stroke that's still being ended.
- Every rope counts as pressed by hand, so Steady's is pinched off when it stops.
- The nozzle pinches just when it's told not to.
- A moment that's taken or put back forgets that its rope was let go of.

I ran tests on the second and the third, and they caught each.

## 2027-01-08, of 378e06d

A second look at the same code, at what the review above left out: the picture, small screens, and
what the browser can do to a page. All of it was seen in the release build, in Chromium. The bug
above is still open. None of the three below loses any icing.

### Bug: after the browser's graphics restart, the cake is gone and nothing is ever erased

**Input.** Stop the show, set Spin to 0, and pipe a dollop at (0, 0). Have the browser lose and
restore its canvases, as it does when the graphics driver resets. Pipe a dollop at (-40, 0), scrape,
and press "Save a picture". I used DevTools' `Browser.crashGpuProcess`, with Chromium started with
`--enable-gpu --use-gl=angle --use-angle=swiftshader --ignore-gpu-blocklist
--enable-unsafe-swiftshader --enable-gpu-rasterization`.

**Right answer.** A bare cake on its stand, under one bag, on the page and in the picture. The
browser had restored the canvas, and the amounts said that all 300,000 µL was in the bag.

**What it did.** The cake and its plate vanished, but for the drips and the pearls. Each frame was
drawn over the last, so there were several bags, and both dollops still showed 30 seconds after the
scrape, beside "Laid down 0 µL". The saved picture was the same, and there was no notice. During the
tour, the coils smeared into a band. Resizing the window or pressing "From above" put it right.

### Bug: "The cake is back." when it has just been taken away

**Input.** On a bare cake, pipe a dollop. Scrape, press Undo, and then press Switch back.

**Right answer.** The stand is bare again, so the notice should say so, as the scrape's did.

**What it did.** It said "The cake is back." over a bare stand, with 300,000 µL in the bag. Its
button does bring the dollop back.

### Bug: on a small phone held sideways, the controls overlap

**Input.** Open the page on a touch screen of 640 by 360, 667 by 375 or 568 by 320.

**Right answer.** The title, the buttons, the tools and the hint are clear of each other, as they
are at 740 by 360, and upright at 320 by 568.

**What it did.** Take back covers the end of the title, which at 640 reads "Icing on the Turn". The
hint there has one word to a line, and runs into the panel. At 568 the buttons also cover part of
the caption, and the tools and the hint lie over the panel's own controls.

### For the owner to decide

1. **Should taking the bag from the tour, or choosing a recipe, end the rope first?** README.md says
   that only letting go ends one, and the ticket keeps the recipes as they were. But:
   - Watch the tour for eight seconds, and press at (-50, -10). The tour's rope is dragged to the
     press, in a straight line of about 12 cm across the cake. That's a newcomer's first press, and
     it looks just like what the ticket complains of.
   - On a still cake, let Steady pipe at (-55, -20) for three and a half seconds, and choose Coils.
     The bag leaves a thin tail, and crumbs along its way. If By hand is chosen just after Coils,
     the bag still sets off a second later, and the trail is about 4 cm long.
2. **Should the page work with high-contrast colors?** With `forced-colors: active`, the five
   flavors that aren't chosen are identical empty rings, which only their tooltips tell apart.

### What else was tried, and held

- Keeping: the site's data cleared under an open page, a full quota that was then freed, four
  crashes of the tab while it piped, and Back after another tab had changed the cake. A cake that
  the page of 1491cd1 kept in the middle of a press came back with its amounts, and its thread fell.
- Size: a whole bag piped warm and thin, at the least Squeeze and the most Spin, came back after a
  reload. JavaScript's heap stayed near 4 MB over those eight minutes and four idle ones, on a
  clock that I stepped. I didn't measure the Wasm's memory.
- Towers: five at full height, in a cluster and in a row. A swipe across the row leaned it by 2 cm.
  Melting one of the cluster for 20 seconds left nothing seen to float.
- Input: a second finger, a canceled touch, and turning the phone or changing tabs in the middle of
  a press. Double-clicking Undo. Ctrl+Z with Caps Lock, and on German, Russian and Greek keyboards.
- "Save a picture" of a crowded cake, three times over, took about 1.3 seconds each time.
