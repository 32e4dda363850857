import test_tabs { BrowserTab, becomes_true, css, wait }
import ../helpers {
  caption, figures, hold_pointer, open_still_page, pixel_of, point_at, seen_at_pixel,
}

with test_tabs

// Builds a tower at the right of the cake, and then turns it round to the left.
fn open_with_tower() -> BrowserTab {
  tab = open_still_page()
  tab.type("Warmth", "5")
  tab.type("Squeeze", "150")
  point_at(tab, 40.0, 0.0)
  tab.pointer_down()
  expect becomes_true(10s, () => caption(tab) == "That’s as high as the bag goes")
  tab.pointer_up()
  wait(2s)
  tab.type("Spin", "150")
  wait(2s)
  tab.type("Spin", "0")
  wait(1500ms)
  tab
}

// The x of the middle of the icing that's drawn at a height, if there is any.
fn middle_at(tab: BrowserTab, height: F64) -> F64? {
  var found = List<F64>()
  for x in -80..0 by 3 {
    (across, down) = pixel_of(F64(x), 0.0, height)
    if seen_at_pixel(tab, across, down) == "pink" { found.push(F64(x)) }
  }

  (try found.first() + try found.last()) / 2.0
}

test "a poked tower leans one way and then the other, and a poke that misses does nothing" {
  set_time_limit(120s)
  tab = open_with_tower()
  upright = middle_at(tab, 70.0) else panic("there's no tower")
  in_bag = figures(tab).in_bag
  tab.click("Poke")
  for (x, leans) in [(40.0, [0, 0]), (-40.0, [1, -1])] {
    point_at(tab, x, 0.0, z: 60.0)
    tab.pointer_down()
    tab.pointer_up()
    for lean in leans {
      wait(200ms)
      shift = (middle_at(tab, 70.0) else panic("the tower has gone")) - upright
      expect if lean == 0 { shift.abs() < 2.0 } else { shift * F64(lean) > 4.0 }
      wait(100ms)
    }
  }

  expect figures(tab).in_bag == in_bag
}

test "melting brings a tower down, and none of it is lost" {
  set_time_limit(120s)
  tab = open_with_tower()
  before = figures(tab)
  expect middle_at(tab, 70.0) is not none
  tab.click("Melt")
  point_at(tab, -40.0, 0.0, z: 20.0)
  hold_pointer(tab, 2s)
  wait(3s)
  expect middle_at(tab, 70.0) is none and middle_at(tab, 10.0) is not none
  expect figures(tab) == before
}

test "a swipe pushes a tower the way that it goes" {
  set_time_limit(120s)
  tab = open_with_tower()
  upright = middle_at(tab, 70.0) else panic("there's no tower")
  tab.click("Poke")
  point_at(tab, 0.0, 0.0, z: 60.0)
  tab.pointer_down()
  for step in 1..=8 { point_at(tab, F64(step) * -8.0, 0.0, z: 60.0) }
  tab.pointer_up()
  wait(100ms)
  expect (middle_at(tab, 70.0) else panic("the tower has gone")) < upright - 4.0
}
