// What a reload or a later visit opens on. test/handover.mjs has a browser that's slow to answer.
import test_tabs { becomes_true, css, wait }
import ./shelf { cake_key }
import ./visits { is_touring_afresh, visit }
import ../controls/dials { Dials }
import ../forgery { with_units_added }
import ../helpers {
  bare, caption, figures, is_chosen, kept_bytes, kept_dabs, notices, open_page, open_still_page,
  pipe_a_dollop, reload, scrape, shows,
}
import ../rules/space { vec2 }

with test_tabs

const not_back = "The last cake couldn’t be brought back."

test "two dollops and the settings come back, and a third lands on top" {
  set_time_limit(5m)
  tab = open_still_page()
  pipe_a_dollop(tab, -50.0, -30.0)
  for choice in ["Violet", "Round tip"] { tab.click(choice) }
  tab.type("Height", "30")
  pipe_a_dollop(tab, 50.0, -30.0)
  tab.click("Melt")
  (before, dabs) = (figures(tab), kept_dabs(tab))
  reload(tab)
  expect figures(tab) == before and notices(tab) == 0 and tab.is_visible("Play them all")
  expect shows(tab, "pink", -50.0, -30.0) and shows(tab, "violet", 50.0, -30.0)
  expect tab.texts(css(".segmented [aria-pressed=true]")) == ["Pipe", "By hand", "Round tip"]
  expect is_chosen(tab, "Violet")
  expect tab.value("Height") == "30" and tab.value("Spin") == "0"
  wait(10s)
  expect figures(tab) == before

  pipe_a_dollop(tab, -50.0, -30.0)
  now = kept_dabs(tab)
  expect now[..dabs.size] == dabs
  var over_pink = 0
  for dab in now[dabs.size..] {
    for older in dabs.filter(older => (older.spot - dab.spot).length() < 1.0) {
      expect dab.top >= older.top
      over_pink += 1
    }
  }

  expect over_pink > 20
}

test "a reload in the middle of a tower brings back a recent moment, and the thread comes down" {
  set_time_limit(5m)
  tab = open_page()
  tab.click("Tower")
  wait(4s)
  var recent = [figures(tab).in_bag].list()
  for _ in 0..20 {
    wait(100ms)
    recent.push(figures(tab).in_bag)
  }

  tab.reload()
  expect becomes_true(1s, () => tab.is_visible("Play them all"))
  back = figures(tab)
  expect recent.has(back.in_bag) and back.in_bag + back.in_air + back.laid_down == 300_000
  expect back.in_air > 400 and is_chosen(tab, "By hand")
  wait(15s)
  expect figures(tab).in_air < 200 and figures(tab).in_bag == back.in_bag
}

test "the cake that Undo brings back is kept, and a scraped one opens with the tour" {
  set_time_limit(5m)
  tab = open_still_page()
  pipe_a_dollop(tab, 0.0, -50.0)
  before = figures(tab)
  tab.click(scrape)
  wait(1500ms)
  tab.click("Undo")
  wait(3s)
  reload(tab)
  expect figures(tab) == before and shows(tab, "pink", 0.0, -50.0) and notices(tab) == 0
  tab.click(scrape)
  wait(3s)
  expect tab.is_visible("Undo")
  reload(tab)
  expect is_touring_afresh(tab) and notices(tab) == 0 and tab.value("Spin") == "35"
}

test "a damaged cake opens with the tour and a notice, and the next one is kept" {
  set_time_limit(5m)
  tab = open_still_page()
  pipe_a_dollop(tab, 0.0, -50.0)
  written = kept_bytes(tab)
  tab.store_file(cake_key, match each("halved", "300,001") {
    "halved" => written[..written.size / 2].list()
    else => with_units_added(written, 1)
  })

  reload(tab)
  expect is_touring_afresh(tab) and tab.is_visible(not_back) and notices(tab) == 1
  tab.type("Spin", "0")
  tab.click("By hand")
  pipe_a_dollop(tab, -50.0, -30.0)
  before = figures(tab)
  reload(tab)
  expect figures(tab) == before and shows(tab, "pink", -50.0, -30.0) and notices(tab) == 0
}

// The page would be slow to pipe all of it, so it's given a cake that lacks the last few seconds.
test "a whole bag's worth is kept, and comes back" {
  set_time_limit(10m)
  dials = Dials { height: 30, squeeze: 150, spin: 60 }
  var studio = Studio(dials.controls(vec2(80.0, 0.0)))
  for second in 0..90 {
    _ = studio.advance(dials.controls(vec2(80.0 - F64(second % 50), 0.0)), 1.0)
  }

  tab = visit()
  tab.store_file(cake_key, studio.keepsake(dials))
  reload(tab)
  tab.click("Steady")
  expect becomes_true(6s, () => caption(tab) == "The bag is empty")
  wait(15s)
  before = figures(tab)
  expect kept_dabs(tab).size > 9300
  reload(tab)
  expect figures(tab) == before and caption(tab) == "The bag is empty" and notices(tab) == 0
  tab.click(scrape)
  wait(200ms)
  expect figures(tab) == bare
}
