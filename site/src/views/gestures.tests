import test_tabs { BrowserTab, css, wait }
import ../helpers {
  figures, flow, kept, kept_dabs, open_page, open_still_page, point_at, press_for, seen_at,
}

with test_tabs

test "pressing pipes where the pointer is, and letting go stops" {
  set_time_limit(120s)
  tab = open_still_page()
  point_at(tab, -50.0, -30.0)
  tab.pointer_down()
  expect flow(tab) > 2000
  tab.pointer_up()
  expect flow(tab) == 0
  expect any x in 40..60 { seen_at(tab, -F64(x), -30.0) == "pink" }

  // The bag came this way, and didn't dribble.
  expect every x in 0..20 { seen_at(tab, F64(x), -6.0) == "chocolate" }
}

test "dragging draws a rope" {
  set_time_limit(120s)
  tab = open_still_page()
  tab.type("Height", "20")
  tab.type("Squeeze", "60")
  point_at(tab, 60.0, -40.0)
  tab.pointer_down()
  wait(500ms)
  for step in 1..=15 {
    point_at(tab, 60.0 - F64(step) * 8.0, -40.0)
    wait(100ms)
  }

  expect every x in [-10.0, 5.0, 20.0] { seen_at(tab, x, -40.0) == "pink" }
  expect seen_at(tab, 0.0, -50.0) == "chocolate"
}

test "taking the bag ends the show, but a steady flow goes on after a drag" {
  set_time_limit(120s)
  tab = open_page()
  tab.click(css("canvas"))
  expect tab.is_visible("Play them all") and flow(tab) == 0
  tab.click("Steady")
  tab.click(css("canvas"))
  expect flow(tab) > 2000
}

test "the keys move the bag and squeeze it" {
  set_time_limit(120s)
  tab = open_still_page()
  tab.focus(css("canvas"))
  for _ in 0..19 { tab.press("left") }
  for _ in 0..14 { tab.press("down") }
  tab.key_down("space")
  expect flow(tab) > 2000
  tab.key_up("space")
  expect flow(tab) == 0
  expect any x in -10..10 { seen_at(tab, F64(x), -41.0) == "pink" }
}

test "the hint names the keys while the keyboard is on the cake" {
  set_time_limit(120s)
  tab = open_still_page()
  (for_pointer, for_keys) =
    ("Press or drag on the cake.", "Arrows move the bag, and Space presses.")
  tab.click(css("canvas"))
  expect tab.is_visible(for_pointer) and not tab.is_visible(for_keys)
  tab.focus("Pipe")
  tab.press("shift+tab")
  expect tab.is_visible(for_keys) and not tab.is_visible(for_pointer)
}

test "a click doesn't end the space bar's squeeze, but losing the focus does" {
  set_time_limit(120s)
  tab = open_still_page()
  tab.focus(css("canvas"))
  tab.key_down("space")
  tab.click(css("canvas"))
  expect flow(tab) > 2000
  tab.focus("Height")
  expect flow(tab) == 0
}

test "a finger pipes for as long as it's down" {
  set_time_limit(120s)
  tab = test_tabs.open_blank_tab()
  tab.add_touch_screen()
  tab.visit("/")
  tab.set_frame_rate(10)
  tab.finger_down(css("canvas"), 400.0, 450.0)
  expect flow(tab) > 2000
  tab.finger_up()
  expect flow(tab) == 0
}

test "a press beside the cake pipes just inside its rim" {
  set_time_limit(5m)
  tab = open_still_page()
  press_for(tab, 2s, -130.0, 0.0)
  wait(15s)
  expect (kept(tab).table.nozzle.position.xy() - vec2(-82.0, 0.0)).length() < 0.5
  expect (figures(tab).laid_down - 3100).abs() < 100
  expect kept_dabs(tab).all(dab => dab.spot.length() + dab.radius <= 92.0)
}
