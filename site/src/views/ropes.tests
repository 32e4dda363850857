// Whatever left a rope on the bag, only a flow that's steered may draw it across the cake.
import random
import test_tabs { BrowserTab, css, wait }
import ../helpers { figures, kept, kept_dabs, open_still_page, point_at, reload, save_now, scrape }
import ../physics/measures { has_icing_between, long_ropes }
import ../picture/camera { Camera }
import ../rules/space { vec2, vec3 }

with test_tabs

type Way = tap | press | arrows
type Interruption = nothing | take_back | put_back | reload

// Takes the bag by hand to the left or right of the cake, and gives it time to get there.
fn cross(tab: BrowserTab, way: Way, is_to_left: Bool) {
  if way is :arrows {
    for _ in 0..42 {
      tab.press_in(css("canvas"), if is_to_left { "left" } else { "right" })
    }

    wait(1s)
    return
  }

  canvas = tab.bounding_box(css("canvas"))
  camera = Camera.fitting(vec2(canvas.width, canvas.height), 0.0)
  pixel = camera.project(vec3(if is_to_left { -55.0 } else { 55.0 }, -30.0, 0.0))
  tab.point_at(css("canvas"), pixel.x, pixel.y)
  tab.pointer_down()
  if way is :tap { tab.pointer_up() }
  wait(1s)
  if way is :press { tab.pointer_up() }
}

fn is_middle_bare(tab: BrowserTab) -> Bool {
  save_now(tab)
  not has_icing_between(kept_dabs(tab), -15.0, 15.0)
}

fn open_with_low_bag() -> BrowserTab {
  tab = open_still_page(screen: :small)
  tab.type("Height", "30")
  wait(1s)
  tab
}

test "with By hand chosen, no press or arrow key drags an earlier rope" {
  set_time_limit(5m)
  tab = open_with_low_bag()
  var dice = random.new(each(1..=3))
  for round in 0..8 {
    tab.type("Warmth", "{5 + dice.below(31)}")
    (flow, time) = [("Steady", 100ms), ("Steady", 800ms), ("In bursts", 3s)][dice.below(3)]
    tab.click(flow)
    wait(time)
    tab.click("By hand")
    match Interruption.all[dice.below(Interruption.all.size)] {
      :nothing => {}
      :take_back => tab.press("ctrl+z")
      :put_back => for keys in ["ctrl+z", "ctrl+shift+z"] { tab.press(keys) }
      :reload => {
        save_now(tab)
        reload(tab)
      }
    }

    wait([0s, 100ms, 1s][dice.below(3)])
    cross(tab, Way.all[dice.below(Way.all.size)], round % 2 == 0)
    expect is_middle_bare(tab)
  }

  wait(3s)
  expect is_middle_bare(tab) and figures(tab).laid_down > 5000
}

// Scrapes a cake whose rope is still on the bag, at the left. Returns what the bag held.
fn scrape_with_a_rope(tab: BrowserTab, flow: Str) -> Int {
  cross(tab, :tap, true)
  tab.click("Steady")
  wait(1s)
  tab.click(flow)
  wait(100ms)
  in_bag = figures(tab).in_bag
  tab.click(scrape)
  in_bag
}

test "whatever flows, neither Undo nor Switch back drags the rope that it brings back" {
  set_time_limit(5m)
  tab = open_with_low_bag()
  var in_bag = scrape_with_a_rope(tab, each("Steady", "By hand"))
  tab.click("By hand")
  cross(tab, :press, false)
  flow = each("By hand", "Steady", "In bursts")
  tab.click(flow)
  wait(100ms)
  for (button, x) in [("Undo", -55.0), ("Switch back", 55.0), ("Switch back", -55.0)] {
    left = figures(tab).in_bag
    tab.click(button)
    wait(if flow == "In bursts" { 7s } else { 2s })
    expect is_middle_bare(tab)
    bag = kept(tab).table.nozzle.position.xy()
    if flow == "By hand" {
      expect figures(tab).in_bag == in_bag and (bag - vec2(x, -30.0)).length() < 0.5
    } else {
      expect figures(tab).in_bag < in_bag - 2000 and (bag - vec2(55.0, -30.0)).length() < 0.5
    }

    in_bag = left
  }
}

test "a flow that hasn't moved goes on with the rope that Undo brings back" {
  set_time_limit(5m)
  tab = open_with_low_bag()
  _ = scrape_with_a_rope(tab, "Steady")
  wait(1s)
  tab.click("Undo")
  wait(2s)
  save_now(tab)
  expect long_ropes(kept_dabs(tab)).size == 1 and figures(tab).laid_down > 5000
}

test "a press by hand that's still held does nothing more after Undo" {
  set_time_limit(5m)
  tab = open_with_low_bag()
  in_bag = scrape_with_a_rope(tab, "By hand")
  tab.focus(css("canvas"))
  tab.key_down("space")
  wait(500ms)

  // A real click would take the focus, and end the press that way.
  tab.fire_event("Undo", "click")
  wait(2s)
  expect figures(tab).in_bag == in_bag and is_middle_bare(tab)
}

test "the tour goes on after Undo, and doesn't drag the rope, even if it's about to set off" {
  set_time_limit(5m)
  tab = open_with_low_bag()
  in_bag = scrape_with_a_rope(tab, "By hand")
  tab.click("Play them all")
  wait(each(1200ms, 3s))
  tab.click("Undo")
  wait(4s)
  save_now(tab)
  expect tab.is_visible("Stop the show") and figures(tab).in_bag < in_bag - 5000
  expect kept_dabs(tab).all(dab => dab.spot.length() > 40.0)
}

test "picking up another tool ends a held press, and its rope isn't dragged" {
  set_time_limit(5m)
  tab = open_still_page()
  point_at(tab, -45.0, -30.0)
  tab.pointer_down()
  wait(2s)

  // A real click would take the focus, and end the press that way.
  tab.fire_event("Poke", "click")
  in_bag = figures(tab).in_bag
  point_at(tab, 45.0, -30.0)
  wait(2s)
  tab.pointer_up()
  wait(15s)
  place = vec2(-45.0, -30.0)
  expect in_bag - figures(tab).in_bag <= 200 and figures(tab).laid_down > 3000
  expect (kept(tab).table.nozzle.position.xy() - place).length() < 0.5
  expect kept_dabs(tab).all(dab => (dab.spot - place).length() + dab.radius <= 25.0)
}
