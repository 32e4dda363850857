// What the tests of the keeping have in common.
import test_tabs { BrowserTab, css, wait }
import ../helpers { figures, hold_space, open_page }

// Gives any cake that was kept time to come back. The page is small, since each tab is painted.
pub fn visit() -> BrowserTab {
  tab = open_page(screen: :small)
  wait(300ms)
  tab
}

pub fn pipe_by_keys(tab: BrowserTab, key: Str) {
  for _ in 0..8 { tab.press_in(css("canvas"), key) }
  hold_space(tab, 2s)
  wait(15s)
}

pub fn open_with_a_dollop() -> BrowserTab {
  tab = visit()
  tab.type("Spin", "0")
  tab.click("By hand")
  pipe_by_keys(tab, "left")
  tab
}

pub fn is_touring_afresh(tab: BrowserTab) -> Bool {
  tab.is_visible("Stop the show") and figures(tab).in_bag > 299_000
}
