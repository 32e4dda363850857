// Where the things on the stage sit, on a touch screen that's held sideways.
import test_tabs { BrowserTab, becomes_true, css, open_blank_tab, wait }
import ./helpers { caption, is_chosen }

with test_tabs

const longest_caption = "That’s as high as the bag goes"

fn open_with_longest_caption(width: Int, height: Int) -> BrowserTab {
  tab = open_blank_tab()
  tab.add_touch_screen()
  tab.resize(width, height)
  tab.visit("/")
  tab.set_frame_rate(4)
  for (slider, value) in [("Spin", "0"), ("Squeeze", "150"), ("Warmth", "5")] {
    tab.type(slider, value)
  }

  expect becomes_true(30s, () => caption(tab) == longest_caption)
  tab
}

// Names each thing that's off the screen, and each two that overlap. Only the hint may be missing.
fn clashes(tab: BrowserTab, width: Int, height: Int) -> List<Text> {
  var targets: List<Text> = ["Take back", "Put back"], found = List<Text>()
  for selector in ["h1", ".caption", ".toolbar .segmented", ".panel"] {
    targets.push(css(selector))
  }

  if tab.is_visible(css(".toolbar p")) { targets.push(css(".toolbar p")) }
  boxes = targets.map(target => tab.bounding_box(target))
  for i, box in boxes {
    is_on_screen =
      0.0 <= box.x <= F64(width) - box.width and 0.0 <= box.y <= F64(height) - box.height
    if not is_on_screen { found.push("{targets[i]} is off the screen") }
    for j in 0..i {
      if box.overlaps(boxes[j]) { found.push("{targets[i]} overlaps {targets[j]}") }
    }
  }

  found
}

test "on a small phone held sideways, nothing overlaps, and each button can be tapped" {
  set_time_limit(5m)
  (width, height) = each((568, 320), (640, 360), (667, 375), (740, 360))
  tab = open_with_longest_caption(width, height)
  for tool in ["Poke", "Melt", "Pipe"] {
    tab.tap(tool)
    expect is_chosen(tab, tool) and caption(tab) == longest_caption
    expect clashes(tab, width, height) == []
  }

  for (button, other) in [("Take back", "Put back"), ("Put back", "Take back")] {
    tab.tap(button)
    wait(300ms)
    expect tab.is_disabled(button) and tab.is_enabled(other)
  }
}

// The sizes include both sides of each width and height at which style.css changes the layout.
test "the same goes for any touch screen that's held sideways, and for the keyboard's hint" {
  set_time_limit(5m)
  tab = open_with_longest_caption(568, 320)
  hint = each("Pipe", "Poke", "Melt", "keys")
  if hint == "keys" { tab.press_in(css("canvas"), "shift") } else { tab.tap(hint) }
  for width in [568, 590, 615, 639, 640, 664, 690, 704, 705, 740, 812, 896, 897, 1024, 1366] {
    for height in [320, 512, 513, 567, 784, 785].filter(height => height < width) {
      tab.resize(width, height)
      expect (width, height, clashes(tab, width, height)) == (width, height, [])
      expect not tab.overflows_horizontally(css("html, .panel, .panel button"))
      expect width < 740 or tab.is_visible(css(".toolbar p"))
    }
  }
}
