// Where things sit, on each size of screen.
import test_tabs { BoundingBox, BrowserTab, becomes_true, css, open_blank_tab, wait }
import ./helpers { caption, is_chosen, open_page }
import ./picture/camera { Camera }
import ./rules/space { cake_radius, vec2 }

with test_tabs

const longest_caption = "That’s as high as the bag goes"

fn open_with_longest_caption(width: Int, height: Int) -> BrowserTab {
  tab = open_blank_tab()
  tab.add_touch_screen()
  tab.resize(width, height)
  tab.visit("/")
  tab.set_frame_rate(4)
  for (slider, value) in [("Spin", "0"), ("Squeeze", "150"), ("Warmth", "5")] {
    tab.type(slider, value)
  }

  expect becomes_true(30s, () => caption(tab) == longest_caption)
  tab
}

// Names each thing that's off the screen, and each two that overlap. Only the hint may be missing.
fn clashes(tab: BrowserTab, width: Int, height: Int) -> List<Text> {
  var targets: List<Text> = ["Take back", "Put back"], found = List<Text>()
  for selector in ["h1", ".caption", ".toolbar .segmented", ".panel"] {
    targets.push(css(selector))
  }

  if tab.is_visible(css(".toolbar p")) { targets.push(css(".toolbar p")) }
  boxes = targets.map(target => tab.bounding_box(target))
  for i, box in boxes {
    is_on_screen =
      0.0 <= box.x <= F64(width) - box.width and 0.0 <= box.y <= F64(height) - box.height
    if not is_on_screen { found.push("{targets[i]} is off the screen") }
    for j in 0..i {
      if box.overlaps(boxes[j]) { found.push("{targets[i]} overlaps {targets[j]}") }
    }
  }

  found
}

test "on a small phone held sideways, nothing overlaps, and each button can be tapped" {
  set_time_limit(5m)
  (width, height) = each((568, 320), (640, 360), (667, 375), (740, 360))
  tab = open_with_longest_caption(width, height)
  for tool in ["Poke", "Melt", "Pipe"] {
    tab.tap(tool)
    expect is_chosen(tab, tool) and caption(tab) == longest_caption
    expect clashes(tab, width, height) == []
  }

  for (button, other) in [("Take back", "Put back"), ("Put back", "Take back")] {
    tab.tap(button)
    wait(300ms)
    expect tab.is_disabled(button) and tab.is_enabled(other)
  }
}

// The sizes include both sides of each width and height at which style.css changes the layout.
test "the same goes for any touch screen that's held sideways, and for the keyboard's hint" {
  set_time_limit(5m)
  tab = open_with_longest_caption(568, 320)
  hint = each("Pipe", "Poke", "Melt", "keys")
  if hint == "keys" { tab.press_in(css("canvas"), "shift") } else { tab.tap(hint) }
  for width in [568, 590, 615, 639, 640, 664, 690, 704, 705, 740, 812, 896, 897, 1024, 1366] {
    for height in [320, 512, 513, 567, 784, 785].filter(height => height < width) {
      tab.resize(width, height)
      expect (width, height, clashes(tab, width, height)) == (width, height, [])
      expect not tab.overflows_horizontally(css("html, .panel, .panel button"))
      expect width < 740 or tab.is_visible(css(".toolbar p"))
    }
  }
}

test "the page fits a phone, with the cake above the controls" {
  set_time_limit(120s)
  tab = open_page()
  tab.resize(360, 740)
  wait(200ms)
  expect not tab.overflows_horizontally(css("html"))
    and not tab.overflows_horizontally(css(".panel"))
  expect tab.bounding_box(css("canvas")).width == 360.0
}

// Whether any of a box is over the cake's top, on a canvas at the corner of the window.
fn covers_the_top(box: BoundingBox, camera: Camera) -> Bool {
  nearest = vec2(
    camera.center.x.clamp(box.x, box.x + box.width),
    camera.center.y.clamp(box.y, box.y + box.height),
  )

  camera.spot_at(nearest).length() < cake_radius
}

test "both buttons are in view, and clear of the cake's top, the tools and the title" {
  set_time_limit(5m)
  tab = open_page()
  (width, height) = each((1280, 800), (390, 844), (390, 664), (844, 390), (320, 568), (568, 320))
  tab.resize(width, height)
  wait(200ms)
  canvas = tab.bounding_box(css("canvas"))
  expect (canvas.x, canvas.y) == (0.0, 0.0) and canvas.height <= F64(height)
  for button in ["Take back", "Put back"] {
    box = tab.bounding_box(button)
    expect 0.0 <= box.x <= canvas.width - box.width and 0.0 <= box.y <= canvas.height - box.height
    for other in [".toolbar", ".stage header"] {
      expect not box.overlaps(tab.bounding_box(css(other)))
    }

    for overhead in [0.0, 1.0] {
      expect not covers_the_top(box, Camera.fitting(vec2(canvas.width, canvas.height), overhead))
    }
  }
}

// Says what a screen has, in the words of the table in style.css.
fn layout_of(tab: BrowserTab) -> Text {
  (panel, canvas) = (tab.bounding_box(css(".panel")), tab.bounding_box(css("canvas")))
  recipes = tab.bounding_boxes(css(".recipes button"))
  place = if panel.y >= canvas.height { "below" } else { "beside" }
  is_tight = tab.bounding_boxes(css(".recipes svg"))[0].width < 50.0
  across = recipes.count(box => box.y == recipes[0].y)
  take_back = tab.bounding_box("Take back")
  var words: List<Text> = [place, if is_tight { "tight" } else { "roomy" }, "{across} across"]
  words.push(if take_back.y < 20.0 { "compact" } else { "roomy" })
  if take_back.width == 44.0 { words.push("arrows") }
  if not tab.is_visible(css(".toolbar p")) { words.push("no hint") }
  words.join(", ")
}

test "each size of screen gets what style.css says" {
  set_time_limit(120s)
  tab = open_page()
  for (width, height, layout) in [
    (352, 700, "below, tight, 6 across, compact, arrows"),
    (353, 700, "below, tight, 6 across, compact"),
    (896, 896, "below, tight, 6 across, compact"),
    (639, 360, "beside, tight, 3 across, compact, arrows, no hint"),
    (640, 360, "beside, tight, 6 across, compact, arrows, no hint"),
    (704, 600, "beside, tight, 6 across, compact, arrows, no hint"),
    (705, 600, "beside, tight, 6 across, compact"),
    (896, 800, "beside, tight, 6 across, compact"),
    (897, 512, "beside, tight, 6 across, compact"),
    (897, 513, "beside, tight, 6 across, roomy"),
    (897, 784, "beside, tight, 6 across, roomy"),
    (897, 785, "beside, roomy, 3 across, roomy"),
    (897, 1200, "beside, roomy, 3 across, roomy"),
  ] {
    tab.resize(width, height)
    expect (width, height, layout_of(tab)) == (width, height, layout)
  }
}
