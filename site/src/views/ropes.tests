// When a rope ends. Only a held press, or a flow that's steered, may draw one across the cake.
import random
import test_tabs { BrowserTab, css, wait }
import ../helpers {
  bare, figures, hold_space, kept, kept_dabs, open_page, open_still_page, point_at, press_for,
  reload, save_now, scrape,
}
import ../physics/measures { distance_from_stroke, has_icing_between, is_free, long_ropes }
import ../picture/camera { Camera }
import ../rules/dab { Dab }
import ../rules/space { Vec2, vec2, vec3 }

with test_tabs

const three_places = [vec2(-45.0, -30.0), vec2(45.0, -30.0), vec2(0.0, 45.0)]

type Way = tap | press | arrows
type Interruption = nothing | take_back | put_back | reload

// How much icing lies wholly within 25 mm of a place.
fn units_near(dabs: [Dab], place: Vec2) -> Int {
  dabs.filter(dab => (dab.spot - place).length() + dab.radius <= 25.0).sum(dab => Int(dab.units))
}

// Each place has a dollop, and there's no other icing.
fn expect_dollops(tab: BrowserTab, places: [Vec2], least: Int) {
  amounts = places.map(place => units_near(kept_dabs(tab), place))
  expect amounts.all(units => units >= least) and amounts.sum() == figures(tab).laid_down
}

// Whether one unbroken rope reaches from one x to another.
fn has_rope_across(dabs: [Dab], left: F64, right: F64) -> Bool {
  dabs.any(first => {
    first.spot.x <= left
      and dabs.any(dab => dab.place.rope == first.place.rope and dab.spot.x >= right)
  })
}

// Holds still for a second, drags evenly, and lets go.
fn draw_stroke(tab: BrowserTab, from: Vec2, to: Vec2, seconds: Int) {
  point_at(tab, from.x, from.y)
  tab.pointer_down()
  wait(1s)
  for step in 1..=seconds * 10 {
    spot = from.mix(to, F64(step) / F64(seconds * 10))
    point_at(tab, spot.x, spot.y)
    wait(100ms)
  }

  tab.pointer_up()
}

// Takes the bag by hand to the left or right of the cake, and gives it time to get there.
fn cross(tab: BrowserTab, way: Way, is_to_left: Bool) {
  if way is :arrows {
    for _ in 0..42 {
      tab.press_in(css("canvas"), if is_to_left { "left" } else { "right" })
    }

    wait(1s)
    return
  }

  canvas = tab.bounding_box(css("canvas"))
  camera = Camera.fitting(vec2(canvas.width, canvas.height), 0.0)
  pixel = camera.project(vec3(if is_to_left { -55.0 } else { 55.0 }, -30.0, 0.0))
  tab.point_at(css("canvas"), pixel.x, pixel.y)
  tab.pointer_down()
  if way is :tap { tab.pointer_up() }
  wait(1s)
  if way is :press { tab.pointer_up() }
}

fn is_middle_bare(tab: BrowserTab) -> Bool {
  save_now(tab)
  not has_icing_between(kept_dabs(tab), -15.0, 15.0)
}

fn open_with_low_bag() -> BrowserTab {
  tab = open_still_page(screen: :small)
  tab.type("Height", "30")
  wait(1s)
  tab
}

// Scrapes a cake whose rope is still on the bag, at the left. Returns what the bag held.
fn scrape_with_a_rope(tab: BrowserTab, flow: Str) -> Int {
  cross(tab, :tap, true)
  tab.click("Steady")
  wait(1s)
  tab.click(flow)
  wait(100ms)
  in_bag = figures(tab).in_bag
  tab.click(scrape)
  in_bag
}

// The end of a press

test "a rope isn't broken while its press is held" {
  set_time_limit(5m)
  tab = open_still_page()
  draw_stroke(tab, vec2(-50.0, -30.0), vec2(50.0, -30.0), 2)
  wait(15s)
  expect has_rope_across(kept_dabs(tab), -25.0, 25.0)
}

test "a second after letting go, the bag is free, and little more has left it" {
  set_time_limit(5m)
  tab = open_still_page()
  press_for(tab, 2s, -50.0, -30.0)
  in_bag = figures(tab).in_bag
  wait(1s)
  save_now(tab)
  expect is_free(kept(tab).table)
  wait(14s)
  now = figures(tab)
  expect in_bag - now.in_bag <= 200 and (now.laid_down - 3300).abs() <= 50 and now.in_air < 100
}

test "three presses a second apart are three dollops and three strokes, and are kept" {
  set_time_limit(5m)
  tab = open_still_page()
  for place in three_places {
    press_for(tab, 2s, place.x, place.y)
    wait(1s)
  }

  wait(14s)
  expect_dollops(tab, three_places, 3000)
  noted = figures(tab)
  for (button, end) in [("Take back", bare), ("Put back", noted)] {
    for _ in 0..3 {
      expect tab.is_enabled(button)
      tab.click(button)
      wait(100ms)
    }

    expect tab.is_disabled(button) and figures(tab) == end
  }

  wait(3s)
  reload(tab)
  expect figures(tab) == noted
}

test "four strokes write HI" {
  set_time_limit(5m)
  tab = open_still_page()
  tab.type("Height", "25")
  tab.type("Squeeze", "60")
  expect tab.is_visible("1.3 mL a second")
  strokes = [
    (vec2(-50.0, 30.0), vec2(-50.0, -30.0)),
    (vec2(-10.0, 30.0), vec2(-10.0, -30.0)),
    (vec2(-50.0, 0.0), vec2(-10.0, 0.0)),
    (vec2(50.0, 30.0), vec2(50.0, -30.0)),
  ]
  for (from, to) in strokes {
    draw_stroke(tab, from, to, 1)
    wait(1s)
  }

  wait(14s)
  dabs = kept_dabs(tab)
  expect not has_icing_between(dabs, 16.0, 24.0)
  ropes = long_ropes(dabs)
  expect ropes.size == 4
  for i, (from, to) in strokes {
    spots = dabs.filter(dab => dab.place.rope == ropes[i]).map(dab => dab.spot)
    expect spots.all(
      spot => distance_from_stroke(spot, from, to) < 15.0 or (spot - to).length() < 25.0
    )
    expect [from, to].all(end => spots.any(spot => (spot - end).length() < 7.0))
  }
}

test "the arrow keys don't drag a rope that the space bar has let go of, however soon they come" {
  set_time_limit(5m)
  tab = open_still_page()
  tab.focus(css("canvas"))
  for _ in 0..30 { tab.press("left") }
  for _ in 0..11 { tab.press("down") }
  hold_space(tab, 2s)
  wait(each(1s, 0s))
  for _ in 0..22 { tab.press("right") }
  hold_space(tab, 2s)
  wait(15s)
  expect_dollops(tab, three_places[..2], 3000)
  expect not has_icing_between(kept_dabs(tab), -10.0, 10.0)
}

test "a press that comes at once starts its own rope, even after a stray tap" {
  set_time_limit(5m)
  tab = open_still_page()
  press_for(tab, 2s, -45.0, -30.0)
  press_for(tab, 2s, 45.0, -30.0)
  press_for(tab, 0s, -60.0, 40.0)
  wait(100ms)
  press_for(tab, 2s, 0.0, 45.0)
  wait(3s)
  expect_dollops(tab, three_places, 3000)
}

test "with Steady, letting go ends nothing" {
  set_time_limit(5m)
  tab = open_still_page()
  tab.click("Steady")
  press_for(tab, 2s, -45.0, -30.0)
  in_bag = figures(tab).in_bag
  wait(1s)
  expect (in_bag - figures(tab).in_bag - 2133).abs() <= 32
  press_for(tab, 2s, 45.0, -30.0)
  tab.click("By hand")
  wait(15s)
  expect has_rope_across(kept_dabs(tab).filter(dab => dab.spot.y < -20.0), -35.0, 1.0)
}

test "picking up another tool ends a held press, and its rope isn't dragged" {
  set_time_limit(5m)
  tab = open_still_page()
  point_at(tab, -45.0, -30.0)
  tab.pointer_down()
  wait(2s)

  // A real click would take the focus, and end the press that way.
  tab.fire_event("Poke", "click")
  in_bag = figures(tab).in_bag
  point_at(tab, 45.0, -30.0)
  wait(2s)
  tab.pointer_up()
  wait(15s)
  place = vec2(-45.0, -30.0)
  expect in_bag - figures(tab).in_bag <= 200 and figures(tab).laid_down > 3000
  expect (kept(tab).table.nozzle.position.xy() - place).length() < 0.5
  expect kept_dabs(tab).all(dab => (dab.spot - place).length() + dab.radius <= 25.0)
}

test "a press that Take back or a reload ends isn't dragged once it's back" {
  set_time_limit(5m)
  tab = open_still_page()
  point_at(tab, -45.0, -30.0)
  tab.pointer_down()
  wait(2s)
  if each(true, false) {
    for keys in ["ctrl+z", "ctrl+shift+z"] { tab.press(keys) }
  } else {
    reload(tab)
  }

  tab.pointer_up()
  press_for(tab, 2s, 45.0, -30.0)
  wait(3s)
  expect_dollops(tab, three_places[..2], 1000)
}

// Taking the bag by hand

test "a first press ends the tour's rope where it hangs, and starts its own" {
  set_time_limit(5m)
  tab = open_page()
  wait(7500ms)
  if each(true, false) { tab.click("Stop the show") }
  wait(500ms)
  in_bag = figures(tab).in_bag
  press_for(tab, 2s, -50.0, -10.0)
  wait(15s)
  dabs = kept_dabs(tab)
  expect dabs.all(dab => dab.spot.length() - dab.radius > 25.0)
  expect in_bag - figures(tab).in_bag >= 3000
  expect dabs.filter(dab => dab.spot.length() < 63.0).sum(dab => Int(dab.units)) >= 3000
}

test "a press that was held during the tour doesn't own the tour's rope" {
  set_time_limit(5m)
  tab = open_with_low_bag()
  tab.focus(css("canvas"))
  tab.key_down("space")

  // A real click would take the focus, and end the press.
  tab.fire_event("Play them all", "click")
  wait(2s)
  cross(tab, :arrows, true)
  wait(3s)
  save_now(tab)
  expect kept_dabs(tab).size > 100 and kept_dabs(tab).all(dab => dab.spot.length() > 40.0)
}

test "neither a press nor the arrow keys drag the rope that Steady left" {
  set_time_limit(5m)
  tab = open_still_page()
  press_for(tab, 0s, -55.0, -20.0)
  wait(2s)
  tab.click("Steady")
  wait(3s)
  tab.click("By hand")
  wait(500ms)
  if each(true, false) {
    press_for(tab, 2s, 55.0, -20.0)
  } else {
    for _ in 0..28 { tab.press_in(css("canvas"), "right") }
    hold_space(tab, 2s)
  }

  wait(15s)
  expect not has_icing_between(kept_dabs(tab), -10.0, 10.0)
  expect_dollops(tab, [vec2(-55.0, -20.0), vec2(55.0, -20.0)], 3000)
}

test "with By hand chosen, no press or arrow key drags an earlier rope" {
  set_time_limit(5m)
  tab = open_with_low_bag()
  var dice = random.new(each(1..=3))
  for round in 0..8 {
    tab.type("Warmth", "{5 + dice.below(31)}")
    (flow, time) = [("Steady", 100ms), ("Steady", 800ms), ("In bursts", 3s)][dice.below(3)]
    tab.click(flow)
    wait(time)
    tab.click("By hand")
    match Interruption.all[dice.below(Interruption.all.size)] {
      :nothing => {}
      :take_back => tab.press("ctrl+z")
      :put_back => for keys in ["ctrl+z", "ctrl+shift+z"] { tab.press(keys) }
      :reload => {
        save_now(tab)
        reload(tab)
      }
    }

    wait([0s, 100ms, 1s][dice.below(3)])
    cross(tab, Way.all[dice.below(Way.all.size)], round % 2 == 0)
    expect is_middle_bare(tab)
  }

  wait(3s)
  expect is_middle_bare(tab) and figures(tab).laid_down > 5000
}

// Undo and Switch back

test "with By hand chosen, nothing leaves the bag after Undo, and it stays over that cake's spot" {
  set_time_limit(5m)
  tab = open_page()
  wait(8s)
  in_bag = figures(tab).in_bag
  for button in [scrape, "Stop the show"] { tab.click(button) }
  tab.type("Spin", "0")
  press_for(tab, 2s, -50.0, -30.0)
  wait(4s)
  tab.click("Undo")
  wait(15s)
  expect kept_dabs(tab).all(dab => dab.spot.length() - dab.radius > 40.0)
  expect figures(tab).in_bag == in_bag and (in_bag - 283_000).abs() < 500
  expect kept(tab).table.nozzle.position.x > 75.0 and figures(tab).in_air < 200
}

test "with Steady, the flow goes on after Undo, but the rope that came back isn't dragged" {
  set_time_limit(5m)
  tab = open_still_page()
  press_for(tab, 0s, -55.0, -30.0)
  wait(2s)
  tab.click("Steady")
  wait(3s)
  in_bag = figures(tab).in_bag
  tab.click(scrape)
  press_for(tab, 2s, 55.0, -30.0)
  tab.click("Undo")
  wait(2s)
  tab.click("By hand")
  wait(15s)
  expect figures(tab).in_bag < in_bag - 2000
  expect not has_icing_between(kept_dabs(tab), -10.0, 10.0)
}

test "whatever flows, neither Undo nor Switch back drags the rope that it brings back" {
  set_time_limit(5m)
  tab = open_with_low_bag()
  var in_bag = scrape_with_a_rope(tab, each("Steady", "By hand"))
  tab.click("By hand")
  cross(tab, :press, false)
  flow = each("By hand", "Steady", "In bursts")
  tab.click(flow)
  wait(100ms)
  for (button, x) in [("Undo", -55.0), ("Switch back", 55.0), ("Switch back", -55.0)] {
    left = figures(tab).in_bag
    tab.click(button)
    wait(if flow == "In bursts" { 7s } else { 2s })
    expect is_middle_bare(tab)
    bag = kept(tab).table.nozzle.position.xy()
    if flow == "By hand" {
      expect figures(tab).in_bag == in_bag and (bag - vec2(x, -30.0)).length() < 0.5
    } else {
      expect figures(tab).in_bag < in_bag - 2000 and (bag - vec2(55.0, -30.0)).length() < 0.5
    }

    in_bag = left
  }
}

test "a flow that hasn't moved goes on with the rope that Undo brings back" {
  set_time_limit(5m)
  tab = open_with_low_bag()
  _ = scrape_with_a_rope(tab, "Steady")
  wait(1s)
  tab.click("Undo")
  wait(2s)
  save_now(tab)
  expect long_ropes(kept_dabs(tab)).size == 1 and figures(tab).laid_down > 5000
}

test "a press by hand that's still held does nothing more after Undo" {
  set_time_limit(5m)
  tab = open_with_low_bag()
  in_bag = scrape_with_a_rope(tab, "By hand")
  tab.focus(css("canvas"))
  tab.key_down("space")
  wait(500ms)

  // A real click would take the focus, and end the press that way.
  tab.fire_event("Undo", "click")
  wait(2s)
  expect figures(tab).in_bag == in_bag and is_middle_bare(tab)
}

test "the tour goes on after Undo, and doesn't drag the rope, even if it's about to set off" {
  set_time_limit(5m)
  tab = open_with_low_bag()
  in_bag = scrape_with_a_rope(tab, "By hand")
  tab.click("Play them all")
  wait(each(1200ms, 3s))
  tab.click("Undo")
  wait(4s)
  save_now(tab)
  expect tab.is_visible("Stop the show") and figures(tab).in_bag < in_bag - 5000
  expect kept_dabs(tab).all(dab => dab.spot.length() > 40.0)
}
