import test_tabs { BrowserTab, css, wait }
import ./shelf { cake_key, work_key }
import ./visits { is_touring_afresh, open_with_a_dollop, pipe_by_keys, visit }
import ../helpers {
  bare, figures, flow, has_no_strokes, hold_pointer, hold_space, is_chosen, kept, kept_bytes,
  kept_dabs, notices, open_page, open_still_page, pipe_a_dollop, press_for, reload, save_now,
  scrape, use,
}

with test_tabs

test "someone who has only watched gets the tour again" {
  set_time_limit(5m)
  tab = open_page(screen: :small)
  wait(20s)
  reload(tab)
  expect is_touring_afresh(tab) and notices(tab) == 0
}

test "poking, looking, aiming and stopping the show don't start the keeping" {
  set_time_limit(5m)
  tab = open_page()
  wait(1s)
  for button in ["Melt", "Poke", css("canvas"), "From above", "Stop the show", "Play them all"] {
    tab.click(button)
  }

  tab.press_in(css("canvas"), "left")
  wait(2s)
  expect tab.is_visible("Play them all") and tab.stored_file(cake_key) is none
}

test "piping, melting, scraping and each kind of choice start the keeping" {
  set_time_limit(5m)
  tab = open_page(screen: :small)
  wait(1s)
  match each("Pipe", "Melt", scrape, "Coils", "Steady", "Rose", "Round tip", "Warmth") {
    "Pipe" => tab.click(css("canvas"))
    "Melt" => for target in ["Melt", css("canvas")] { tab.click(target) }
    "Warmth" => tab.type("Warmth", "20")
    button => tab.click(button)
  }

  wait(2s)
  reload(tab)
  expect tab.is_visible("Play them all") and figures(tab).laid_down > 0
}

test "the tab that was last worked in is kept, though another's stand goes on turning" {
  set_time_limit(5m)
  first = open_with_a_dollop()
  one = figures(first)
  first.type("Spin", "30")
  wait(3s)
  second = visit()
  expect figures(second) == one
  pipe_by_keys(second, "down")
  two = figures(second)
  expect two.laid_down > one.laid_down + 3000 and figures(first) == one
  second.close()
  wait(5s)
  first.close()
  expect figures(visit()) == two
}

test "a setting takes the keeping back for an older tab, but choosing the same again doesn't" {
  set_time_limit(5m)
  first = open_with_a_dollop()
  (second, third) = (visit(), visit())
  second.click("Lemon")
  wait(2s)
  for tab in [first, third] { tab.click("Rose") }
  wait(2s)
  expect kept(first).dials.flavor == :lemon
  first.click("Violet")
  wait(2s)
  expect kept(first).dials.flavor == :violet
  expect is_chosen(second, "Lemon")
}

test "a tab that's only watched overwrites nothing, though its tour goes on piping" {
  set_time_limit(5m)
  watched = visit()
  other = open_with_a_dollop()
  before = figures(other)
  other.close()
  wait(3s)
  watched.close()
  expect figures(visit()) == before
}

test "a tab that's only shown again doesn't replace a cake that was decorated since" {
  set_time_limit(5m)
  first_tab_is = each("slumping", "piping", "given a flavor")
  first = open_still_page()
  first.type("Warmth", "35")
  press_for(first, 2s, 0.0, 0.0)
  if first_tab_is == "piping" { first.click("Steady") }
  wait(2s)
  first.hide()
  second = open_page()
  wait(300ms)
  second.type("Warmth", "11")
  for x in [-45.0, 45.0] { press_for(second, 4s, x, -30.0) }
  wait(15s)
  var noted = figures(second)
  expect noted.laid_down > figures(first).laid_down + 15_000
  second.close()
  first.show()
  wait(5s)
  if first_tab_is == "given a flavor" {
    first.click("Violet")
    wait(2s)
    noted = figures(first)
  }

  first.close()
  expect figures(visit()) == noted
}

test "of two tabs that pipe at once, the one that was touched last is kept" {
  set_time_limit(5m)
  tabs = [visit(), visit()]
  tabs[0].click("Line")
  tabs[1].click("Loops")
  wait(2s)
  (touched, height) = each((0, 22), (1, 52))
  tabs[touched].click("By hand")

  // Its icing is at rest after just over seven seconds, and the other tab's is still flowing.
  wait(9s)
  for _ in 0..10 {
    wait(200ms)
    expect kept(tabs[touched]).dials.height == height
  }
}

// On the small page, this is beside the cake and far from any icing.
fn press_the_wall(tab: BrowserTab) {
  tab.point_at(css("canvas"), 5.0, 150.0)
  hold_pointer(tab, 300ms)
}

test "whatever a tab's icing does, and however it's looked at, it doesn't take the keeping" {
  set_time_limit(5m)
  idle = visit()
  for (slider, value) in [("Spin", "0"), ("Warmth", "35")] { idle.type(slider, value) }
  wait(2s)
  match each("Steady", "In bursts", "Roses", "By hand", "Play them all", "a press", scrape) {
    "a press" => {
      idle.click("By hand")
      hold_space(idle, 1s)
    }
    button => idle.click(button)
  }

  idle.hide()
  worked = visit()
  worked.type("Height", "77")
  wait(1500ms)
  worked.close()
  written = kept_bytes(idle)
  expect kept(idle).dials.height == 77
  idle.show()
  wait(3s)
  for button in ["Rose", "From above", "Save a picture", "Poke", css("canvas"), "Melt"] {
    idle.click(button)
  }

  press_the_wall(idle)
  idle.click("Pipe")

  // The tap is over before anything leaves the bag.
  for button in ["Play them all", "Stop the show", css("canvas"), "Play them all"] {
    idle.click(button)
    wait(1s)
  }

  wait(2s)
  idle.press_in(css("canvas"), "left")
  wait(1s)
  idle.hide()
  wait(1s)
  expect kept_bytes(idle) == written
}

test "each kind of work takes the keeping from a tab that goes on piping" {
  set_time_limit(5m)
  mine = open_with_a_dollop()
  other = visit()
  other.click("Line")
  works = [
    "Pipe", "Melt", scrape, "Undo", "Switch back", "Take back", "Put back", "Spin", "Violet",
    "Round tip", "Steady", "left", "Tower",
  ]
  for i, work in works {
    other.type("Height", "{20 + i}")
    wait(1200ms)
    expect kept(other).dials.height == 20 + i
    match work {
      "Pipe" | "Melt" => {
        mine.click(work)
        hold_space(mine, 300ms)
      }
      "Spin" => mine.type("Spin", "5")
      "left" => mine.press_in(css("canvas"), "left")
      button => mine.click(button)
    }

    wait(1200ms)
    expect (work, kept(mine).dials.height) == (work, 48)
  }
}

// What's kept may be two seconds old, and Line pipes 853 µL a second.
fn is_keeping_up_with_line(tab: BrowserTab) -> Bool {
  0 <= kept(tab).table.piping.icing.in_bag - figures(tab).in_bag < 1700
}

test "a newer tab that chooses what's already chosen leaves the keeping with one that's piping" {
  set_time_limit(5m)
  first = visit()
  first.click("Line")
  wait(3s)
  second = visit()
  second.click("By hand")
  wait(3s)
  second.close()
  expect is_keeping_up_with_line(first)
}

test "a tab that pipes by itself is kept again once storage is freed or cleared" {
  set_time_limit(5m)
  tab = visit()
  is_full = each(true, false)
  tab.set_storage_full(is_full)
  tab.click("Line")
  wait(3s)
  if is_full { tab.set_storage_full(false) } else { tab.store(:local, work_key, none) }
  wait(3s)
  expect is_keeping_up_with_line(tab)
}

test "a time of work that's damaged, or in the future, doesn't stop the keeping" {
  set_time_limit(5m)
  tab = visit()
  tab.store(:local, work_key, each("soon", "9000000000000000", "9223372036854775807"))
  tab.click("Tower")
  wait(3s)
  expect kept_dabs(tab).size > 50 and notices(tab) == 0
}

test "choosing what's already chosen ends a tour, but doesn't replace a newer tab's cake" {
  set_time_limit(5m)
  first = open_page()
  wait(2s)
  second = open_still_page()
  pipe_a_dollop(second, 0.0, -50.0)
  noted = figures(second)
  second.close()
  expect is_chosen(first, "Steady") and first.is_visible("Stop the show")
  first.click("Steady")
  expect first.is_visible("Play them all")
  wait(3s)
  first.hide()
  wait(100ms)
  first.close()
  expect figures(visit()) == noted
}

test "a tour that's watched on a cake that came back isn't kept" {
  set_time_limit(5m)
  tab = open_still_page()
  pipe_a_dollop(tab, 0.0, -50.0)
  noted = figures(tab)
  reload(tab)
  tab.click("Play them all")
  wait(8s)
  expect figures(tab).laid_down > noted.laid_down + 10_000
  save_now(tab)
  reload(tab)
  expect figures(tab) == noted and tab.value("Spin") == "0"
}

test "taking back ends the tour and starts the keeping, and takes it from another tab" {
  set_time_limit(5m)
  first = open_page(screen: :small)
  wait(21s)
  use(first, "Take back")
  expect first.is_visible("Play them all") and is_chosen(first, "By hand") and flow(first) == 0
  in_bag = figures(first).in_bag
  expect kept(first).table.piping.icing.in_bag == in_bag < 270_000

  second = open_page(screen: :small)
  wait(300ms)
  expect has_no_strokes(second)
  use(second, scrape)
  first.hide()
  wait(2s)
  first.show()
  use(first, "Put back")
  wait(2s)
  expect kept(first).table.piping.icing.in_bag == figures(first).in_bag < in_bag
  expect figures(second) == bare and second.is_disabled("Put back")
}
