import test_tabs { css, role, wait }
import ./helpers {
  bare, caption, figures, kept_dabs, open_page, open_still_page, press_for, reload, scrape, seen_at,
  use,
}

with test_tabs

test "icing falls as soon as the page opens, and is carried round by the cake" {
  set_time_limit(120s)
  tab = open_page()
  wait(7s)
  expect caption(tab) == "Winding tight coils"
  expect any y in 66..88 { seen_at(tab, 0.0, F64(y)) == "pink" }
  expect every y in 0..17 { seen_at(tab, 0.0, F64(y) * -5.0) == "chocolate" }
}

test "the figures add up to the batch, and the bag empties as fast as the slider says" {
  set_time_limit(120s)
  tab = open_page()
  tab.type("Squeeze", "75")
  expect tab.is_visible("1.6 mL a second")
  wait(2s)
  before = figures(tab)
  wait(3s)
  now = figures(tab)
  expect (before.in_bag - now.in_bag - 4800).abs() <= 32
  expect now.in_bag + now.in_air + now.laid_down == 300_000
  expect tab.texts(css("dt")) == ["In the bag", "In the air", "Laid down"]
  expect 600 < now.in_air < 1400
  full = tab.bounding_box(css(".gauge div")).width / tab.bounding_box(css(".gauge")).width
  expect full.is_near(F64(now.in_bag) / 300_000.0, 0.001)
}

test "each slider says what it's set to" {
  set_time_limit(120s)
  tab = open_page()
  for (slider, value) in [("Height", "72"), ("Squeeze", "150"), ("Spin", "125"), ("Warmth", "30")] {
    tab.type(slider, value)
  }

  expect tab.texts(css(".reading"))
    == ["72 mm", "3.2 mL a second", "12.5 turns a minute", "warm, 30 °C"]
  tab.type("Spin", "0")
  expect tab.is_visible("still")
}

test "a fast spin pulls the rope into a line, in the flavor that's chosen" {
  set_time_limit(120s)
  tab = open_page()
  tab.click("Violet")
  tab.type("Spin", "170")
  wait(4s)
  expect caption(tab) == "Pulled into a line"
  expect any x in 66..80 { seen_at(tab, -F64(x), 0.0) == "violet" }
}

test "the keyboard can find out what a flavor is called" {
  set_time_limit(120s)
  tab = open_page()
  tab.focus("Lemon")
  tab.press("tab")
  wait(1s)
  expect tab.is_focused(role(:button, "Pistachio")) and tab.texts(role(:tooltip)) == ["Pistachio"]
}

test "the icing waits while the tab is hidden" {
  set_time_limit(120s)
  tab = open_page()
  wait(1s)
  before = figures(tab).in_bag
  tab.hide()
  wait(10m)
  tab.show()
  wait(200ms)
  expect 0 < before - figures(tab).in_bag < 1000
}

test "random clicks don't break it" {
  set_time_limit(120s)
  tab = open_page(screen: :small)
  tab.run_random_steps(40)
}

test "warm raspberry that's piped on the middle of a still cake slumps into a low rose" {
  set_time_limit(5m)
  tab = open_still_page()
  tab.click("Raspberry")
  tab.type("Warmth", "35")
  press_for(tab, 4s, 0.0, 0.0)
  expect caption(tab) == "Slumping into a rose"
  wait(2s)
  expect caption(tab) == "Slumping into a rose"
  wait(13s)
  expect caption(tab) == "The bag is resting" and (figures(tab).laid_down - 8000).abs() < 200
  expect kept_dabs(tab).all(dab => dab.top <= 20.0)
}

test "README.md's first cake works, however long the tour has been watched" {
  set_time_limit(5m)
  tab = open_page()
  wait(each(2s, 22s))
  for button in ["Coils", "By hand"] { tab.click(button) }
  tab.type("Spin", "0")
  wait(1s)
  for button in [scrape, "Raspberry"] { tab.click(button) }
  tab.type("Warmth", "35")
  press_for(tab, 4s, 0.0, 0.0)
  expect caption(tab) == "Slumping into a rose"
  wait(15s)
  expect caption(tab) == "The bag is resting" and (figures(tab).laid_down - 8000).abs() < 300
  rose = figures(tab)
  use(tab, "Take back")
  expect figures(tab) == bare
  use(tab, "Put back")
  wait(2s)
  reload(tab)
  expect figures(tab) == rose
}
