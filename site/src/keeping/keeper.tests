import test_tabs { BrowserTab, becomes_true, css, wait }
import ./shelf { cake_key, work_key }
import ../forgery { with_units_added }
import ../helpers {
  bare, caption, figures, hold_pointer, hold_space, is_chosen, kept, kept_bytes, kept_dabs, notices,
  open_page, open_still_page, pipe_a_dollop, press_for, reload, save_now, scrape, shows,
}
import ../rules/space { vec2 }

with test_tabs

const cannot_keep = "This browser can’t keep your cake."
const not_back = "The last cake couldn’t be brought back."

fn is_touring_afresh(tab: BrowserTab) -> Bool {
  tab.is_visible("Stop the show") and figures(tab).in_bag > 299_000
}

test "two dollops and the settings come back, and a third lands on top" {
  set_time_limit(5m)
  tab = open_still_page()
  pipe_a_dollop(tab, -50.0, -30.0)
  for choice in ["Violet", "Round tip"] { tab.click(choice) }
  tab.type("Height", "30")
  pipe_a_dollop(tab, 50.0, -30.0)
  tab.click("Melt")
  (before, dabs) = (figures(tab), kept_dabs(tab))
  reload(tab)
  expect figures(tab) == before and notices(tab) == 0 and tab.is_visible("Play them all")
  expect shows(tab, "pink", -50.0, -30.0) and shows(tab, "violet", 50.0, -30.0)
  expect tab.texts(css(".segmented [aria-pressed=true]")) == ["Pipe", "By hand", "Round tip"]
  expect is_chosen(tab, "Violet")
  expect tab.value("Height") == "30" and tab.value("Spin") == "0"
  wait(10s)
  expect figures(tab) == before

  pipe_a_dollop(tab, -50.0, -30.0)
  now = kept_dabs(tab)
  expect now[..dabs.size] == dabs
  var over_pink = 0
  for dab in now[dabs.size..] {
    for older in dabs.filter(older => (older.spot - dab.spot).length() < 1.0) {
      expect dab.top >= older.top
      over_pink += 1
    }
  }

  expect over_pink > 20
}

test "someone who has only watched gets the tour again" {
  set_time_limit(5m)
  tab = open_page(screen: :small)
  wait(20s)
  reload(tab)
  expect is_touring_afresh(tab) and notices(tab) == 0
}

test "poking, looking, aiming and stopping the show don't start the keeping" {
  set_time_limit(5m)
  tab = open_page()
  wait(1s)
  for button in ["Melt", "Poke", css("canvas"), "From above", "Stop the show", "Play them all"] {
    tab.click(button)
  }

  tab.press_in(css("canvas"), "left")
  wait(2s)
  expect tab.is_visible("Play them all") and tab.stored_file(cake_key) is none
}

test "piping, melting, scraping and each kind of choice start the keeping" {
  set_time_limit(5m)
  tab = open_page(screen: :small)
  wait(1s)
  match each("Pipe", "Melt", scrape, "Coils", "Steady", "Rose", "Round tip", "Warmth") {
    "Pipe" => tab.click(css("canvas"))
    "Melt" => for target in ["Melt", css("canvas")] { tab.click(target) }
    "Warmth" => tab.type("Warmth", "20")
    button => tab.click(button)
  }

  wait(2s)
  reload(tab)
  expect tab.is_visible("Play them all") and figures(tab).laid_down > 0
}

test "a reload in the middle of a tower brings back a recent moment, and the thread comes down" {
  set_time_limit(5m)
  tab = open_page()
  tab.click("Tower")
  wait(4s)
  var recent = [figures(tab).in_bag].list()
  for _ in 0..20 {
    wait(100ms)
    recent.push(figures(tab).in_bag)
  }

  tab.reload()
  expect becomes_true(1s, () => tab.is_visible("Play them all"))
  back = figures(tab)
  expect recent.has(back.in_bag) and back.in_bag + back.in_air + back.laid_down == 300_000
  expect back.in_air > 400 and is_chosen(tab, "By hand")
  wait(15s)
  expect figures(tab).in_air < 200 and figures(tab).in_bag == back.in_bag
}

test "the cake that Undo brings back is kept, and a scraped one opens with the tour" {
  set_time_limit(5m)
  tab = open_still_page()
  pipe_a_dollop(tab, 0.0, -50.0)
  before = figures(tab)
  tab.click(scrape)
  wait(1500ms)
  tab.click("Undo")
  wait(3s)
  reload(tab)
  expect figures(tab) == before and shows(tab, "pink", 0.0, -50.0) and notices(tab) == 0
  tab.click(scrape)
  wait(3s)
  expect tab.is_visible("Undo")
  reload(tab)
  expect is_touring_afresh(tab) and notices(tab) == 0 and tab.value("Spin") == "35"
}

test "a stand that only turns is kept as the tab is hidden, and no time passes while it's closed" {
  set_time_limit(5m)
  tab = open_still_page()
  pipe_a_dollop(tab, 0.0, -50.0)

  // A quarter of a turn takes 15 seconds, and brings the dollop round to the right.
  tab.type("Spin", "10")
  wait(15s)
  tab.hide()
  wait(1s)
  tab.close()
  wait(30s)
  later = open_page()
  wait(300ms)
  expect shows(later, "pink", 50.0, -3.0) and not shows(later, "pink", 0.0, -50.0)
}

test "while the icing is at rest, nothing is written until a setting changes or the tab is hidden" {
  set_time_limit(5m)
  tab = open_with_a_dollop()
  tab.type("Spin", "60")
  wait(2s)
  (written, changed) = (kept_bytes(tab), tab.stored(:local, work_key))
  tab.press_in(css("canvas"), "down")
  wait(10s)
  expect kept_bytes(tab) == written and tab.stored(:local, work_key) == changed
  if each(true, false) { tab.hide() } else { tab.click("Lemon") }
  expect becomes_true(1s, () => kept_bytes(tab) != written)
}

test "thread that's still on its way down is kept as it falls" {
  set_time_limit(5m)
  tab = visit()
  for (slider, value) in [("Spin", "0"), ("Height", "100"), ("Warmth", "5")] {
    tab.type(slider, value)
  }

  tab.click("By hand")
  wait(15s)
  tab.press_in(css("canvas"), "left")

  // A press would end its rope, but this is left hanging.
  tab.click("Steady")
  wait(100ms)
  tab.click("By hand")
  wait(1500ms)
  (written, before) = (kept_bytes(tab), figures(tab))
  wait(1200ms)
  expect figures(tab) == before and kept_bytes(tab) != written
}

test "a save that was refused is tried again, though the icing is at rest by then" {
  set_time_limit(5m)
  tab = open_with_a_dollop()

  // The second choice has to wait a second for its save.
  tab.click("Violet")
  wait(200ms)
  tab.click("Lemon")
  tab.set_storage_full(true)
  wait(3s)
  expect kept(tab).dials.flavor == :violet
  tab.set_storage_full(false)
  wait(2s)
  expect kept(tab).dials.flavor == :lemon
}

test "a change that's made just before the tab is hidden is kept" {
  set_time_limit(5m)
  tab = open_still_page()
  pipe_a_dollop(tab, 0.0, -50.0)
  tab.click("Lemon")
  expect becomes_true(2s, () => kept(tab).dials.flavor == :lemon)
  tab.click("Violet")
  wait(200ms)
  expect kept(tab).dials.flavor == :lemon
  tab.hide()
  wait(1m)
  expect kept(tab).dials.flavor == :violet
}

test "a browser that won't keep the cake says so once, and the piping goes on" {
  set_time_limit(5m)
  tab = open_page()
  tab.set_storage_full(true)
  wait(1s)
  expect notices(tab) == 0
  tab.type("Spin", "0")
  tab.click("By hand")
  wait(3s)
  expect tab.is_visible(cannot_keep) and notices(tab) == 1
  wait(10s)
  always(
    () => notices(tab) == 0,
    () => {
      for x in [-50.0, 50.0] { pipe_a_dollop(tab, x, -30.0) }
    },
  )

  expect shows(tab, "pink", -50.0, -30.0) and shows(tab, "pink", 50.0, -30.0)
}

test "a damaged cake opens with the tour and a notice, and the next one is kept" {
  set_time_limit(5m)
  tab = open_still_page()
  pipe_a_dollop(tab, 0.0, -50.0)
  written = kept_bytes(tab)
  tab.store_file(cake_key, match each("halved", "300,001") {
    "halved" => written[..written.size / 2].list()
    else => with_units_added(written, 1)
  })

  reload(tab)
  expect is_touring_afresh(tab) and tab.is_visible(not_back) and notices(tab) == 1
  tab.type("Spin", "0")
  tab.click("By hand")
  pipe_a_dollop(tab, -50.0, -30.0)
  before = figures(tab)
  reload(tab)
  expect figures(tab) == before and shows(tab, "pink", -50.0, -30.0) and notices(tab) == 0
}

// Gives any cake that was kept time to come back. The page is small, since each tab is painted.
fn visit() -> BrowserTab {
  tab = open_page(screen: :small)
  wait(300ms)
  tab
}

fn pipe_by_keys(tab: BrowserTab, key: Str) {
  for _ in 0..8 { tab.press_in(css("canvas"), key) }
  hold_space(tab, 2s)
  wait(15s)
}

fn open_with_a_dollop() -> BrowserTab {
  tab = visit()
  tab.type("Spin", "0")
  tab.click("By hand")
  pipe_by_keys(tab, "left")
  tab
}

test "the tab whose icing changed last is kept, though another's stand goes on turning" {
  set_time_limit(5m)
  first = open_with_a_dollop()
  one = figures(first)
  first.type("Spin", "30")
  wait(3s)
  second = visit()
  expect figures(second) == one
  pipe_by_keys(second, "down")
  two = figures(second)
  expect two.laid_down > one.laid_down + 3000 and figures(first) == one
  second.close()
  wait(5s)
  first.close()
  expect figures(visit()) == two
}

test "a setting takes the keeping back for an older tab, but choosing the same again doesn't" {
  set_time_limit(5m)
  first = open_with_a_dollop()
  (second, third) = (visit(), visit())
  second.click("Lemon")
  wait(2s)
  for tab in [first, third] { tab.click("Rose") }
  wait(2s)
  expect kept(first).dials.flavor == :lemon
  first.click("Violet")
  wait(2s)
  expect kept(first).dials.flavor == :violet
  expect is_chosen(second, "Lemon")
}

test "a tab that's only watched overwrites nothing, though its tour goes on piping" {
  set_time_limit(5m)
  watched = visit()
  other = open_with_a_dollop()
  before = figures(other)
  other.close()
  wait(3s)
  watched.close()
  expect figures(visit()) == before
}

test "a tab that's only shown again doesn't replace a cake that was decorated since" {
  set_time_limit(5m)
  first_tab_is = each("slumping", "piping", "given a flavor")
  first = open_still_page()
  first.type("Warmth", "35")
  press_for(first, 2s, 0.0, 0.0)
  if first_tab_is == "piping" { first.click("Steady") }
  wait(2s)
  first.hide()
  second = open_page()
  wait(300ms)
  second.type("Warmth", "11")
  for x in [-45.0, 45.0] { press_for(second, 4s, x, -30.0) }
  wait(15s)
  var noted = figures(second)
  expect noted.laid_down > figures(first).laid_down + 15_000
  second.close()
  first.show()
  wait(5s)
  if first_tab_is == "given a flavor" {
    first.click("Violet")
    wait(2s)
    noted = figures(first)
  }

  first.close()
  expect figures(visit()) == noted
}

test "of two tabs that pipe at once, the one that was touched last is kept" {
  set_time_limit(5m)
  tabs = [visit(), visit()]
  tabs[0].click("Line")
  tabs[1].click("Loops")
  wait(2s)
  (touched, height) = each((0, 22), (1, 52))
  tabs[touched].click("By hand")

  // Its icing is at rest after just over seven seconds, and the other tab's is still flowing.
  wait(9s)
  for _ in 0..10 {
    wait(200ms)
    expect kept(tabs[touched]).dials.height == height
  }
}

// On the small page, this is beside the cake and far from any icing.
fn press_the_wall(tab: BrowserTab) {
  tab.point_at(css("canvas"), 5.0, 150.0)
  hold_pointer(tab, 300ms)
}

test "whatever a tab's icing does, and however it's looked at, it doesn't take the keeping" {
  set_time_limit(5m)
  idle = visit()
  for (slider, value) in [("Spin", "0"), ("Warmth", "35")] { idle.type(slider, value) }
  wait(2s)
  match each("Steady", "In bursts", "Roses", "By hand", "Play them all", "a press", scrape) {
    "a press" => {
      idle.click("By hand")
      hold_space(idle, 1s)
    }
    button => idle.click(button)
  }

  idle.hide()
  worked = visit()
  worked.type("Height", "77")
  wait(1500ms)
  worked.close()
  written = kept_bytes(idle)
  expect kept(idle).dials.height == 77
  idle.show()
  wait(3s)
  for button in ["Rose", "From above", "Save a picture", "Poke", css("canvas"), "Melt"] {
    idle.click(button)
  }

  press_the_wall(idle)
  idle.click("Pipe")

  // The tap is over before anything leaves the bag.
  for button in ["Play them all", "Stop the show", css("canvas"), "Play them all"] {
    idle.click(button)
    wait(1s)
  }

  wait(2s)
  idle.press_in(css("canvas"), "left")
  wait(1s)
  idle.hide()
  wait(1s)
  expect kept_bytes(idle) == written
}

test "each kind of work takes the keeping from a tab that goes on piping" {
  set_time_limit(5m)
  mine = open_with_a_dollop()
  other = visit()
  other.click("Line")
  works = [
    "Pipe", "Melt", scrape, "Undo", "Switch back", "Take back", "Put back", "Spin", "Violet",
    "Round tip", "Steady", "left", "Tower",
  ]
  for i, work in works {
    other.type("Height", "{20 + i}")
    wait(1200ms)
    expect kept(other).dials.height == 20 + i
    match work {
      "Pipe" | "Melt" => {
        mine.click(work)
        hold_space(mine, 300ms)
      }
      "Spin" => mine.type("Spin", "5")
      "left" => mine.press_in(css("canvas"), "left")
      button => mine.click(button)
    }

    wait(1200ms)
    expect (work, kept(mine).dials.height) == (work, 48)
  }
}

// What's kept may be two seconds old, and Line pipes 853 µL a second.
fn is_keeping_up_with_line(tab: BrowserTab) -> Bool {
  0 <= kept(tab).table.piping.icing.in_bag - figures(tab).in_bag < 1700
}

test "a newer tab that chooses what's already chosen leaves the keeping with one that's piping" {
  set_time_limit(5m)
  first = visit()
  first.click("Line")
  wait(3s)
  second = visit()
  second.click("By hand")
  wait(3s)
  second.close()
  expect is_keeping_up_with_line(first)
}

test "a tab that pipes by itself is kept again once storage is freed or cleared" {
  set_time_limit(5m)
  tab = visit()
  is_full = each(true, false)
  tab.set_storage_full(is_full)
  tab.click("Line")
  wait(3s)
  if is_full { tab.set_storage_full(false) } else { tab.store(:local, work_key, none) }
  wait(3s)
  expect is_keeping_up_with_line(tab)
}

test "a time of work that's damaged, or in the future, doesn't stop the keeping" {
  set_time_limit(5m)
  tab = visit()
  tab.store(:local, work_key, each("soon", "9000000000000000", "9223372036854775807"))
  tab.click("Tower")
  wait(3s)
  expect kept_dabs(tab).size > 50 and notices(tab) == 0
}

// The page would be slow to pipe all of it, so it's given a cake that lacks the last few seconds.
test "a whole bag's worth is kept, and comes back" {
  set_time_limit(10m)
  dials = Dials { height: 30, squeeze: 150, spin: 60 }
  var studio = Studio(dials.controls(vec2(80.0, 0.0)))
  for second in 0..90 {
    _ = studio.advance(dials.controls(vec2(80.0 - F64(second % 50), 0.0)), 1.0)
  }

  tab = visit()
  tab.store_file(cake_key, studio.keepsake(dials))
  reload(tab)
  tab.click("Steady")
  expect becomes_true(6s, () => caption(tab) == "The bag is empty")
  wait(15s)
  before = figures(tab)
  expect kept_dabs(tab).size > 9300
  reload(tab)
  expect figures(tab) == before and caption(tab) == "The bag is empty" and notices(tab) == 0
  tab.click(scrape)
  wait(200ms)
  expect figures(tab) == bare
}

test "choosing what's already chosen ends a tour, but doesn't replace a newer tab's cake" {
  set_time_limit(5m)
  first = open_page()
  wait(2s)
  second = open_still_page()
  pipe_a_dollop(second, 0.0, -50.0)
  noted = figures(second)
  second.close()
  expect is_chosen(first, "Steady") and first.is_visible("Stop the show")
  first.click("Steady")
  expect first.is_visible("Play them all")
  wait(3s)
  first.hide()
  wait(100ms)
  first.close()
  expect figures(visit()) == noted
}

test "a tour that's watched on a cake that came back isn't kept" {
  set_time_limit(5m)
  tab = open_still_page()
  pipe_a_dollop(tab, 0.0, -50.0)
  noted = figures(tab)
  reload(tab)
  tab.click("Play them all")
  wait(8s)
  expect figures(tab).laid_down > noted.laid_down + 10_000
  save_now(tab)
  reload(tab)
  expect figures(tab) == noted and tab.value("Spin") == "0"
}
