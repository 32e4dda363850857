// What the page tests have in common.
import test_tabs { BrowserTab, css, open_tab, wait }
import ./keeping/shelf { cake_key }
import ./keepsake { Keepsake }
import ./rules/dab { Dab }

pub const scrape = "Scrape it back into the bag"

// A small page is quicker to paint, but `pixel_of` only knows the full one. A test's tabs share
// one window, so once one is small, they all are.
pub type Screen = full | small

pub fn open_page(screen: Screen = :full) -> BrowserTab {
  tab = open_tab("/")
  tab.set_frame_rate(10)
  if screen is :small { tab.resize(400, 500) }
  tab
}

// Opens the page with a bare cake that stands still.
pub fn open_still_page(screen: Screen = :full) -> BrowserTab {
  tab = open_page(screen: screen)
  tab.type("Spin", "0")
  tab.click("By hand")
  wait(1s)
  tab
}

pub fn reload(tab: BrowserTab) {
  tab.reload()
  wait(300ms)
}

// Presses a button, and waits for the next frame.
pub fn use(tab: BrowserTab, button: Str, times: Int = 1) {
  for _ in 0..times {
    expect tab.is_enabled(button)
    tab.click(button)
    wait(100ms)
  }
}

pub fn point_at(tab: BrowserTab, x: F64, y: F64, z: F64 = 0.0) {
  (across, down) = pixel_of(x, y, z)
  tab.point_at(css("canvas"), across, down)
}

pub fn hold_pointer(tab: BrowserTab, time: Duration) {
  tab.pointer_down()
  wait(time)
  tab.pointer_up()
}

pub fn hold_space(tab: BrowserTab, time: Duration) {
  tab.focus(css("canvas"))
  tab.key_down("space")
  wait(time)
  tab.key_up("space")
}

pub fn press_for(tab: BrowserTab, time: Duration, x: F64, y: F64) {
  point_at(tab, x, y)
  hold_pointer(tab, time)
}

pub fn pipe_a_dollop(tab: BrowserTab, x: F64, y: F64) {
  press_for(tab, 2s, x, y)
  wait(15s)
}

pub fn is_chosen(tab: BrowserTab, button: Str) -> Bool {
  tab.attribute(button, "aria-pressed") == "true"
}

pub fn has_no_strokes(tab: BrowserTab) -> Bool {
  tab.is_disabled("Take back") and tab.is_disabled("Put back")
}

pub fn notices(tab: BrowserTab) -> Int { tab.count(css(".toast")) }

// How much comes out of the bag in the next second, once it's had time to respond.
pub fn flow(tab: BrowserTab) -> Int {
  wait(700ms)
  before = figures(tab).in_bag
  wait(1s)
  before - figures(tab).in_bag
}

pub data Figures { in_bag: Int, in_air: Int, laid_down: Int }

pub const bare = Figures { in_bag: 300_000, in_air: 0, laid_down: 0 }

pub fn figures(tab: BrowserTab) -> Figures {
  numbers =
    tab.texts(css("dd")).filter_map(text => text.replace(",", "").replace(" µL", "").to_int())
  Figures { in_bag: numbers[0], in_air: numbers[1], laid_down: numbers[2] }
}

pub fn caption(tab: BrowserTab) -> Text { tab.texts(css(".caption")).join("") }

// Where a point is drawn, worked out by hand. The canvas is 936 by 800, its height shows 246 mm,
// and the camera looks down at 41 degrees.
pub fn pixel_of(x: F64, y: F64, z: F64) -> (F64, F64) {
  (468.0 + x * 3.252, 422.8 - y * 2.134 - z * 2.454)
}

// Names the color that's drawn at a point, which is in millimeters from the middle of the cake.
pub fn seen_at(tab: BrowserTab, x: F64, y: F64, z: F64 = 3.0) -> Text {
  (across, down) = pixel_of(x, y, z)
  seen_at_pixel(tab, across, down)
}

pub fn seen_at_pixel(tab: BrowserTab, x: F64, y: F64) -> Text {
  color = tab.color_at(css("canvas"), x, y)
  if color.r < 140 and color.b < color.g < color.r { return "chocolate" }
  if color.r > color.g + 30 and color.b < color.r { return "pink" }
  if color.b > color.g + 20 { "violet" } else { "something else" }
}

pub fn shows(tab: BrowserTab, color: Str, x: F64, y: F64) -> Bool {
  any dx in -10..10 { seen_at(tab, x + F64(dx), y) == color }
}

// Hiding the tab saves this very moment.
pub fn save_now(tab: BrowserTab) {
  tab.hide()
  wait(10ms)
  tab.show()
}

pub fn kept_bytes(tab: BrowserTab) -> List<u8> {
  tab.stored_file(cake_key)?.body else panic("nothing is kept")
}

pub fn kept(tab: BrowserTab) -> Keepsake {
  Keepsake.read(kept_bytes(tab)) else panic("it's damaged")
}

pub fn kept_dabs(tab: BrowserTab) -> List<Dab> { copy kept(tab).table.piping.icing.heap.dabs }
