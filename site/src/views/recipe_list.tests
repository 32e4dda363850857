import test_tabs { becomes_true, css, wait }
import ../helpers { Figures, caption, figures, open_page }

with test_tabs

test "each recipe makes what it's named for" {
  set_time_limit(120s)
  (recipe, expected) = each(
    ("Line", "Pulled into a line"),
    ("Waves", "Wandering in waves"),
    ("Loops", "Throwing loops"),
    ("Coils", "Winding tight coils"),
    ("Roses", "Slumping into a rose"),
    ("Tower", "Stacking up a tower"),
  )
  tab = open_page(screen: :small)
  tab.click(recipe)
  wait(5s)
  expect caption(tab) == expected
  expect tab.texts(css(".recipes [aria-pressed=true]")) == [recipe]
}

test "the show moves the sliders, until someone takes one" {
  set_time_limit(120s)
  tab = open_page(screen: :small)
  expect becomes_true(18s, () => tab.value("Spin") == "110")
  tab.type("Height", "60")
  expect tab.is_visible("Play them all") and tab.count(css(".recipes [aria-pressed=true]")) == 0
  wait(9s)
  expect tab.value("Spin") == "110" and tab.value("Height") == "60"
}

test "stopping the show stops the icing, and playing it starts again" {
  set_time_limit(120s)
  tab = open_page()
  wait(1s)
  tab.click("Stop the show")
  wait(1s)
  in_bag = figures(tab).in_bag
  wait(2s)
  expect figures(tab).in_bag == in_bag and caption(tab) == "The bag is resting"
  tab.click("Play them all")
  wait(1s)
  expect figures(tab).in_bag < in_bag
}

test "the whole show always pipes the same amounts" {
  set_time_limit(10m)
  tab = open_page(screen: :small)
  wait(1s)
  expect caption(tab) == "Here it comes"
  wait(83s)
  expect figures(tab) == Figures { in_bag: 211_072, in_air: 36, laid_down: 88_892 }
}
