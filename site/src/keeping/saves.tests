import test_tabs { becomes_true, css, wait }
import ./shelf { work_key }
import ./visits { open_with_a_dollop, visit }
import ../helpers {
  figures, kept, kept_bytes, notices, open_page, open_still_page, pipe_a_dollop, shows,
}

with test_tabs

const cannot_keep = "This browser can’t keep your cake."

test "a stand that only turns is kept as the tab is hidden, and no time passes while it's closed" {
  set_time_limit(5m)
  tab = open_still_page()
  pipe_a_dollop(tab, 0.0, -50.0)

  // A quarter of a turn takes 15 seconds, and brings the dollop round to the right.
  tab.type("Spin", "10")
  wait(15s)
  tab.hide()
  wait(1s)
  tab.close()
  wait(30s)
  later = open_page()
  wait(300ms)
  expect shows(later, "pink", 50.0, -3.0) and not shows(later, "pink", 0.0, -50.0)
}

test "while the icing is at rest, nothing is written until a setting changes or the tab is hidden" {
  set_time_limit(5m)
  tab = open_with_a_dollop()
  tab.type("Spin", "60")
  wait(2s)
  (written, changed) = (kept_bytes(tab), tab.stored(:local, work_key))
  tab.press_in(css("canvas"), "down")
  wait(10s)
  expect kept_bytes(tab) == written and tab.stored(:local, work_key) == changed
  if each(true, false) { tab.hide() } else { tab.click("Lemon") }
  expect becomes_true(1s, () => kept_bytes(tab) != written)
}

test "thread that's still on its way down is kept as it falls" {
  set_time_limit(5m)
  tab = visit()
  for (slider, value) in [("Spin", "0"), ("Height", "100"), ("Warmth", "5")] {
    tab.type(slider, value)
  }

  tab.click("By hand")
  wait(15s)
  tab.press_in(css("canvas"), "left")

  // A press would end its rope, but this is left hanging.
  tab.click("Steady")
  wait(100ms)
  tab.click("By hand")
  wait(1500ms)
  (written, before) = (kept_bytes(tab), figures(tab))
  wait(1200ms)
  expect figures(tab) == before and kept_bytes(tab) != written
}

test "a save that was refused is tried again, though the icing is at rest by then" {
  set_time_limit(5m)
  tab = open_with_a_dollop()

  // The second choice has to wait a second for its save.
  tab.click("Violet")
  wait(200ms)
  tab.click("Lemon")
  tab.set_storage_full(true)
  wait(3s)
  expect kept(tab).dials.flavor == :violet
  tab.set_storage_full(false)
  wait(2s)
  expect kept(tab).dials.flavor == :lemon
}

test "a change that's made just before the tab is hidden is kept" {
  set_time_limit(5m)
  tab = open_still_page()
  pipe_a_dollop(tab, 0.0, -50.0)
  tab.click("Lemon")
  expect becomes_true(2s, () => kept(tab).dials.flavor == :lemon)
  tab.click("Violet")
  wait(200ms)
  expect kept(tab).dials.flavor == :lemon
  tab.hide()
  wait(1m)
  expect kept(tab).dials.flavor == :violet
}

test "a browser that won't keep the cake says so once, and the piping goes on" {
  set_time_limit(5m)
  tab = open_page()
  tab.set_storage_full(true)
  wait(1s)
  expect notices(tab) == 0
  tab.type("Spin", "0")
  tab.click("By hand")
  wait(3s)
  expect tab.is_visible(cannot_keep) and notices(tab) == 1
  wait(10s)
  always(
    () => notices(tab) == 0,
    () => {
      for x in [-50.0, 50.0] { pipe_a_dollop(tab, x, -30.0) }
    },
  )

  expect shows(tab, "pink", -50.0, -30.0) and shows(tab, "pink", 50.0, -30.0)
}
