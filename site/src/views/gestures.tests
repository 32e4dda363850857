import test_tabs { BrowserTab, css, wait }
import ../helpers {
  Figures, figures, flow, open_page, open_still_page, point_at, press_for, reload, seen_at,
}
import ../keeper { kept, kept_dabs }
import ../physics/turntable { is_free }
import ../rules/dab { Dab }

with test_tabs

test "pressing pipes where the pointer is, and letting go stops" {
  set_time_limit(120s)
  tab = open_still_page()
  point_at(tab, -50.0, -30.0)
  tab.pointer_down()
  expect flow(tab) > 2000
  tab.pointer_up()
  expect flow(tab) == 0
  expect any x in 40..60 { seen_at(tab, -F64(x), -30.0) == "pink" }

  // The bag came this way, and didn't dribble.
  expect every x in 0..20 { seen_at(tab, F64(x), -6.0) == "chocolate" }
}

test "dragging draws a rope" {
  set_time_limit(120s)
  tab = open_still_page()
  tab.type("Height", "20")
  tab.type("Squeeze", "60")
  point_at(tab, 60.0, -40.0)
  tab.pointer_down()
  wait(500ms)
  for step in 1..=15 {
    point_at(tab, 60.0 - F64(step) * 8.0, -40.0)
    wait(100ms)
  }

  expect every x in [-10.0, 5.0, 20.0] { seen_at(tab, x, -40.0) == "pink" }
  expect seen_at(tab, 0.0, -50.0) == "chocolate"
}

test "taking the bag ends the show, but a steady flow goes on after a drag" {
  set_time_limit(120s)
  tab = open_page()
  tab.click(css("canvas"))
  expect tab.is_visible("Play them all") and flow(tab) == 0
  tab.click("Steady")
  tab.click(css("canvas"))
  expect flow(tab) > 2000
}

test "the keys move the bag and squeeze it" {
  set_time_limit(120s)
  tab = open_still_page()
  tab.focus(css("canvas"))
  for _ in 0..19 { tab.press("left") }
  for _ in 0..14 { tab.press("down") }
  tab.key_down("space")
  expect flow(tab) > 2000
  tab.key_up("space")
  expect flow(tab) == 0
  expect any x in -10..10 { seen_at(tab, F64(x), -41.0) == "pink" }
}

test "the hint names the keys while the keyboard is on the cake" {
  set_time_limit(120s)
  tab = open_still_page()
  (for_pointer, for_keys) =
    ("Press or drag on the cake.", "Arrows move the bag, and Space presses.")
  tab.click(css("canvas"))
  expect tab.is_visible(for_pointer) and not tab.is_visible(for_keys)
  tab.focus("Pipe")
  tab.press("shift+tab")
  expect tab.is_visible(for_keys) and not tab.is_visible(for_pointer)
}

test "a click doesn't end the space bar's squeeze, but losing the focus does" {
  set_time_limit(120s)
  tab = open_still_page()
  tab.focus(css("canvas"))
  tab.key_down("space")
  tab.click(css("canvas"))
  expect flow(tab) > 2000
  tab.focus("Height")
  expect flow(tab) == 0
}

test "a finger pipes for as long as it's down" {
  set_time_limit(120s)
  tab = test_tabs.open_blank_tab()
  tab.add_touch_screen()
  tab.visit("/")
  tab.set_frame_rate(10)
  tab.finger_down(css("canvas"), 400.0, 450.0)
  expect flow(tab) > 2000
  tab.finger_up()
  expect flow(tab) == 0
}

const three_places = [vec2(-45.0, -30.0), vec2(45.0, -30.0), vec2(0.0, 45.0)]

// How much icing lies wholly within 25 mm of a place.
fn units_near(dabs: [Dab], place: Vec2) -> Int {
  dabs.filter(dab => (dab.spot - place).length() + dab.radius <= 25.0).sum(dab => Int(dab.units))
}

// Each place has a dollop, and there's no other icing.
fn expect_dollops(tab: BrowserTab, places: [Vec2], least: Int) {
  amounts = places.map(place => units_near(kept_dabs(tab), place))
  expect amounts.all(units => units >= least) and amounts.sum() == figures(tab).laid_down
}

test "three presses a second apart are three dollops and three strokes, and are kept" {
  set_time_limit(5m)
  tab = open_still_page()
  for place in three_places {
    press_for(tab, 2s, place.x, place.y)
    wait(1s)
  }

  wait(14s)
  expect_dollops(tab, three_places, 3000)
  noted = figures(tab)
  for (button, end) in [
    ("Take back", Figures { in_bag: 300_000, in_air: 0, laid_down: 0 }),
    ("Put back", noted),
  ] {
    for _ in 0..3 {
      expect tab.is_enabled(button)
      tab.click(button)
      wait(100ms)
    }

    expect tab.is_disabled(button) and figures(tab) == end
  }

  wait(3s)
  reload(tab)
  expect figures(tab) == noted
}

test "a second after letting go, the bag is free, and little more has left it" {
  set_time_limit(5m)
  tab = open_still_page()
  press_for(tab, 2s, -50.0, -30.0)
  in_bag = figures(tab).in_bag
  wait(1s)

  // Hiding the tab saves this very moment.
  tab.hide()
  wait(100ms)
  expect is_free(kept(tab).table)
  tab.show()
  wait(14s)
  now = figures(tab)
  expect in_bag - now.in_bag <= 200 and (now.laid_down - 3300).abs() <= 50 and now.in_air < 100
}
