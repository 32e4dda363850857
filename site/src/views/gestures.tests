import test_tabs { BrowserTab, css, wait }
import ../helpers {
  bare, figures, flow, hold_space, kept, kept_dabs, open_page, open_still_page, point_at, press_for,
  reload, save_now, seen_at,
}
import ../physics/measures { distance_from_stroke, has_icing_between, is_free, long_ropes }
import ../rules/dab { Dab }

with test_tabs

test "pressing pipes where the pointer is, and letting go stops" {
  set_time_limit(120s)
  tab = open_still_page()
  point_at(tab, -50.0, -30.0)
  tab.pointer_down()
  expect flow(tab) > 2000
  tab.pointer_up()
  expect flow(tab) == 0
  expect any x in 40..60 { seen_at(tab, -F64(x), -30.0) == "pink" }

  // The bag came this way, and didn't dribble.
  expect every x in 0..20 { seen_at(tab, F64(x), -6.0) == "chocolate" }
}

test "dragging draws a rope" {
  set_time_limit(120s)
  tab = open_still_page()
  tab.type("Height", "20")
  tab.type("Squeeze", "60")
  point_at(tab, 60.0, -40.0)
  tab.pointer_down()
  wait(500ms)
  for step in 1..=15 {
    point_at(tab, 60.0 - F64(step) * 8.0, -40.0)
    wait(100ms)
  }

  expect every x in [-10.0, 5.0, 20.0] { seen_at(tab, x, -40.0) == "pink" }
  expect seen_at(tab, 0.0, -50.0) == "chocolate"
}

test "taking the bag ends the show, but a steady flow goes on after a drag" {
  set_time_limit(120s)
  tab = open_page()
  tab.click(css("canvas"))
  expect tab.is_visible("Play them all") and flow(tab) == 0
  tab.click("Steady")
  tab.click(css("canvas"))
  expect flow(tab) > 2000
}

test "the keys move the bag and squeeze it" {
  set_time_limit(120s)
  tab = open_still_page()
  tab.focus(css("canvas"))
  for _ in 0..19 { tab.press("left") }
  for _ in 0..14 { tab.press("down") }
  tab.key_down("space")
  expect flow(tab) > 2000
  tab.key_up("space")
  expect flow(tab) == 0
  expect any x in -10..10 { seen_at(tab, F64(x), -41.0) == "pink" }
}

test "the hint names the keys while the keyboard is on the cake" {
  set_time_limit(120s)
  tab = open_still_page()
  (for_pointer, for_keys) =
    ("Press or drag on the cake.", "Arrows move the bag, and Space presses.")
  tab.click(css("canvas"))
  expect tab.is_visible(for_pointer) and not tab.is_visible(for_keys)
  tab.focus("Pipe")
  tab.press("shift+tab")
  expect tab.is_visible(for_keys) and not tab.is_visible(for_pointer)
}

test "a click doesn't end the space bar's squeeze, but losing the focus does" {
  set_time_limit(120s)
  tab = open_still_page()
  tab.focus(css("canvas"))
  tab.key_down("space")
  tab.click(css("canvas"))
  expect flow(tab) > 2000
  tab.focus("Height")
  expect flow(tab) == 0
}

test "a finger pipes for as long as it's down" {
  set_time_limit(120s)
  tab = test_tabs.open_blank_tab()
  tab.add_touch_screen()
  tab.visit("/")
  tab.set_frame_rate(10)
  tab.finger_down(css("canvas"), 400.0, 450.0)
  expect flow(tab) > 2000
  tab.finger_up()
  expect flow(tab) == 0
}

const three_places = [vec2(-45.0, -30.0), vec2(45.0, -30.0), vec2(0.0, 45.0)]

// How much icing lies wholly within 25 mm of a place.
fn units_near(dabs: [Dab], place: Vec2) -> Int {
  dabs.filter(dab => (dab.spot - place).length() + dab.radius <= 25.0).sum(dab => Int(dab.units))
}

// Each place has a dollop, and there's no other icing.
fn expect_dollops(tab: BrowserTab, places: [Vec2], least: Int) {
  amounts = places.map(place => units_near(kept_dabs(tab), place))
  expect amounts.all(units => units >= least) and amounts.sum() == figures(tab).laid_down
}

test "three presses a second apart are three dollops and three strokes, and are kept" {
  set_time_limit(5m)
  tab = open_still_page()
  for place in three_places {
    press_for(tab, 2s, place.x, place.y)
    wait(1s)
  }

  wait(14s)
  expect_dollops(tab, three_places, 3000)
  noted = figures(tab)
  for (button, end) in [("Take back", bare), ("Put back", noted)] {
    for _ in 0..3 {
      expect tab.is_enabled(button)
      tab.click(button)
      wait(100ms)
    }

    expect tab.is_disabled(button) and figures(tab) == end
  }

  wait(3s)
  reload(tab)
  expect figures(tab) == noted
}

test "a second after letting go, the bag is free, and little more has left it" {
  set_time_limit(5m)
  tab = open_still_page()
  press_for(tab, 2s, -50.0, -30.0)
  in_bag = figures(tab).in_bag
  wait(1s)
  save_now(tab)
  expect is_free(kept(tab).table)
  wait(14s)
  now = figures(tab)
  expect in_bag - now.in_bag <= 200 and (now.laid_down - 3300).abs() <= 50 and now.in_air < 100
}

// Holds still for a second, drags evenly, and lets go.
fn draw_stroke(tab: BrowserTab, from: Vec2, to: Vec2, seconds: Int) {
  point_at(tab, from.x, from.y)
  tab.pointer_down()
  wait(1s)
  for step in 1..=seconds * 10 {
    spot = from.mix(to, F64(step) / F64(seconds * 10))
    point_at(tab, spot.x, spot.y)
    wait(100ms)
  }

  tab.pointer_up()
}

test "four strokes write HI" {
  set_time_limit(5m)
  tab = open_still_page()
  tab.type("Height", "25")
  tab.type("Squeeze", "60")
  expect tab.is_visible("1.3 mL a second")
  strokes = [
    (vec2(-50.0, 30.0), vec2(-50.0, -30.0)),
    (vec2(-10.0, 30.0), vec2(-10.0, -30.0)),
    (vec2(-50.0, 0.0), vec2(-10.0, 0.0)),
    (vec2(50.0, 30.0), vec2(50.0, -30.0)),
  ]
  for (from, to) in strokes {
    draw_stroke(tab, from, to, 1)
    wait(1s)
  }

  wait(14s)
  dabs = kept_dabs(tab)
  expect not has_icing_between(dabs, 16.0, 24.0)
  ropes = long_ropes(dabs)
  expect ropes.size == 4
  for i, (from, to) in strokes {
    spots = dabs.filter(dab => dab.place.rope == ropes[i]).map(dab => dab.spot)
    expect spots.all(
      spot => distance_from_stroke(spot, from, to) < 15.0 or (spot - to).length() < 25.0
    )
    expect [from, to].all(end => spots.any(spot => (spot - end).length() < 7.0))
  }
}

test "the arrow keys don't drag a rope that the space bar has let go of, however soon they come" {
  set_time_limit(5m)
  tab = open_still_page()
  tab.focus(css("canvas"))
  for _ in 0..30 { tab.press("left") }
  for _ in 0..11 { tab.press("down") }
  hold_space(tab, 2s)
  wait(each(1s, 0s))
  for _ in 0..22 { tab.press("right") }
  hold_space(tab, 2s)
  wait(15s)
  expect_dollops(tab, three_places[..2], 3000)
  expect not has_icing_between(kept_dabs(tab), -10.0, 10.0)
}

test "a press that comes at once starts its own rope, even after a stray tap" {
  set_time_limit(5m)
  tab = open_still_page()
  press_for(tab, 2s, -45.0, -30.0)
  press_for(tab, 2s, 45.0, -30.0)
  press_for(tab, 0s, -60.0, 40.0)
  wait(100ms)
  press_for(tab, 2s, 0.0, 45.0)
  wait(3s)
  expect_dollops(tab, three_places, 3000)
}

test "a press that Take back or a reload ends isn't dragged once it's back" {
  set_time_limit(5m)
  tab = open_still_page()
  point_at(tab, -45.0, -30.0)
  tab.pointer_down()
  wait(2s)
  if each(true, false) {
    for keys in ["ctrl+z", "ctrl+shift+z"] { tab.press(keys) }
  } else {
    reload(tab)
  }

  tab.pointer_up()
  press_for(tab, 2s, 45.0, -30.0)
  wait(3s)
  expect_dollops(tab, three_places[..2], 1000)
}

// Whether one unbroken rope reaches from one x to another.
fn has_rope_across(dabs: [Dab], left: F64, right: F64) -> Bool {
  dabs.any(first => {
    first.spot.x <= left
      and dabs.any(dab => dab.place.rope == first.place.rope and dab.spot.x >= right)
  })
}

test "a rope isn't broken while its press is held" {
  set_time_limit(5m)
  tab = open_still_page()
  draw_stroke(tab, vec2(-50.0, -30.0), vec2(50.0, -30.0), 2)
  wait(15s)
  expect has_rope_across(kept_dabs(tab), -25.0, 25.0)
}

test "with Steady, letting go ends nothing" {
  set_time_limit(5m)
  tab = open_still_page()
  tab.click("Steady")
  press_for(tab, 2s, -45.0, -30.0)
  in_bag = figures(tab).in_bag
  wait(1s)
  expect (in_bag - figures(tab).in_bag - 2133).abs() <= 32
  press_for(tab, 2s, 45.0, -30.0)
  tab.click("By hand")
  wait(15s)
  expect has_rope_across(kept_dabs(tab).filter(dab => dab.spot.y < -20.0), -35.0, 1.0)
}

test "a first press ends the tour's rope where it hangs, and starts its own" {
  set_time_limit(5m)
  tab = open_page()
  wait(7500ms)
  if each(true, false) { tab.click("Stop the show") }
  wait(500ms)
  in_bag = figures(tab).in_bag
  press_for(tab, 2s, -50.0, -10.0)
  wait(15s)
  dabs = kept_dabs(tab)
  expect dabs.all(dab => dab.spot.length() - dab.radius > 25.0)
  expect in_bag - figures(tab).in_bag >= 3000
  expect dabs.filter(dab => dab.spot.length() < 63.0).sum(dab => Int(dab.units)) >= 3000
}

test "neither a press nor the arrow keys drag the rope that Steady left" {
  set_time_limit(5m)
  tab = open_still_page()
  press_for(tab, 0s, -55.0, -20.0)
  wait(2s)
  tab.click("Steady")
  wait(3s)
  tab.click("By hand")
  wait(500ms)
  if each(true, false) {
    press_for(tab, 2s, 55.0, -20.0)
  } else {
    for _ in 0..28 { tab.press_in(css("canvas"), "right") }
    hold_space(tab, 2s)
  }

  wait(15s)
  expect not has_icing_between(kept_dabs(tab), -10.0, 10.0)
  expect_dollops(tab, [vec2(-55.0, -20.0), vec2(55.0, -20.0)], 3000)
}

test "a press beside the cake pipes just inside its rim" {
  set_time_limit(5m)
  tab = open_still_page()
  press_for(tab, 2s, -130.0, 0.0)
  wait(15s)
  expect (kept(tab).table.nozzle.position.xy() - vec2(-82.0, 0.0)).length() < 0.5
  expect (figures(tab).laid_down - 3100).abs() < 100
  expect kept_dabs(tab).all(dab => dab.spot.length() + dab.radius <= 92.0)
}
