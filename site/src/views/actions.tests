import math
import test_tabs { BrowserTab, css, wait }
import ../helpers {
  bare, figures, hold_pointer, kept, open_still_page, pipe_a_dollop, save_now, scrape,
  seen_at_pixel, shows,
}

with test_tabs

fn has_dollop(tab: BrowserTab) -> Bool { shows(tab, "pink", 0.0, -50.0) }

test "scraping puts every unit back in the bag, and Undo puts the cake back as it was" {
  set_time_limit(120s)
  tab = open_still_page()
  expect tab.is_disabled(scrape)
  pipe_a_dollop(tab, 0.0, -50.0)
  before = figures(tab)
  tab.click(scrape)
  wait(200ms)
  expect figures(tab) == bare
  expect not has_dollop(tab)
  tab.click("Undo")
  wait(200ms)
  expect figures(tab) == before and has_dollop(tab)
}

test "scraping twice doesn't lose the first cake" {
  set_time_limit(120s)
  tab = open_still_page()
  pipe_a_dollop(tab, 0.0, -50.0)
  tab.double_click(scrape)
  wait(200ms)
  tab.click("Undo")
  wait(200ms)
  expect has_dollop(tab)
}

test "a cake that Undo takes off the stand can be had back" {
  set_time_limit(120s)
  tab = open_still_page()
  pipe_a_dollop(tab, 0.0, -50.0)
  first = figures(tab)
  tab.click(scrape)
  tab.click("Steady")
  wait(1s)
  tab.click(scrape)
  tab.click("By hand")
  wait(200ms)

  // The two notices look alike. The older one brings back the first cake, and the newer one then
  // puts a second's worth of icing in its place.
  tab.click(css(".toast:last-child button", text: "Undo"))
  wait(200ms)
  expect figures(tab) == first
  tab.click(css(".toast:last-child button", text: "Undo"))
  wait(200ms)
  expect figures(tab).laid_down < first.laid_down
  tab.click(css(".toast:first-child button", text: "Switch back"))
  wait(200ms)
  expect figures(tab) == first and has_dollop(tab)
}

test "from above, icing still lands under the pointer" {
  set_time_limit(120s)
  tab = open_still_page()
  tab.click("From above")
  wait(1s)

  // The 800 pixels now show 250 mm, of which 138 are behind the middle. This is 50 in front.
  tab.point_at(css("canvas"), 468.0, 601.6)
  hold_pointer(tab, 2s)
  wait(3s)
  expect any x in 438..498 by 3 { seen_at_pixel(tab, F64(x), 601.6) == "pink" }
  tab.click("From above")
  wait(1s)
  expect has_dollop(tab)
}

test "a picture is saved as a PNG" {
  set_time_limit(120s)
  tab = open_still_page()
  tab.click("Save a picture")
  wait(200ms)
  expect tab.downloads().map(file => file.name) == ["cake.png"]
  expect tab.downloads()[0].body[1..].starts_with("PNG")
}

test "Undo doesn't bring back the speed of a stand that has stopped since" {
  set_time_limit(5m)
  tab = open_still_page()
  pipe_a_dollop(tab, 0.0, -50.0)
  noted = figures(tab)
  tab.type("Spin", "180")
  wait(5s)
  tab.click(scrape)
  tab.type("Spin", "0")
  wait(3s)
  tab.click("Undo")
  wait(200ms)
  expect figures(tab) == noted
  angle = kept(tab).table.angle
  wait(5s)
  save_now(tab)
  expect (kept(tab).table.angle - angle).abs() < 0.1 * math.tau / 360.0
}
