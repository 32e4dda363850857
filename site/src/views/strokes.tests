import test_tabs { BrowserTab, css, role, wait }
import ../helpers {
  Screen, bare, caption, figures, flow, has_no_strokes, hold_space, is_chosen, kept, kept_bytes,
  kept_dabs, notices, open_page, open_still_page, pipe_a_dollop, point_at, press_for, reload,
  scrape, seen_at, shows, use,
}
import ../rules/space { vec2 }

with test_tabs

fn tooltip_of(tab: BrowserTab, button: Str) -> Text {
  tab.hover(css("h2", text: "Recipes"))
  tab.hover(button)
  wait(500ms)
  tab.texts(role(:tooltip)).join("")
}

fn open_bare_page(screen: Screen = :full) -> BrowserTab {
  tab = open_still_page(screen: screen)
  expect figures(tab) == bare and has_no_strokes(tab)
  tab
}

test "two dollops are taken back one at a time, and put back a minute later" {
  set_time_limit(5m)
  tab = open_bare_page()
  pipe_a_dollop(tab, -50.0, -30.0)
  first = figures(tab)
  tab.click("Violet")
  pipe_a_dollop(tab, 50.0, -30.0)
  second = figures(tab)
  expect tooltip_of(tab, "Take back") == "Take back the piping"
  use(tab, "Take back")
  expect figures(tab) == first and is_chosen(tab, "Violet")
  expect shows(tab, "pink", -50.0, -30.0) and not shows(tab, "violet", 50.0, -30.0)
  use(tab, "Take back")
  expect figures(tab) == bare and not shows(tab, "pink", -50.0, -30.0)
  expect tab.is_disabled("Take back") and tooltip_of(tab, "Put back") == "Put back the piping"
  wait(1m)
  use(tab, "Put back", times: 2)
  expect shows(tab, "pink", -50.0, -30.0) and shows(tab, "violet", 50.0, -30.0)
  expect figures(tab) == second and tab.is_disabled("Put back")
}

test "a thread that was in the air hangs from the bag again, and comes down there" {
  set_time_limit(5m)
  tab = open_bare_page()
  press_for(tab, 2s, -50.0, -30.0)
  wait(200ms)
  before = figures(tab)
  pipe_a_dollop(tab, 50.0, -30.0)
  use(tab, "Take back")
  expect figures(tab).in_air > 500 and figures(tab).in_bag == before.in_bag
  expect any x in -60..-40 { seen_at(tab, F64(x), -30.0, z: 45.0) == "pink" }
  wait(15s)
  expect figures(tab).in_air < 200 and figures(tab).in_bag == before.in_bag
  expect (kept(tab).table.nozzle.position.xy() - vec2(-50.0, -30.0)).length() < 0.5
  expect kept_dabs(tab).size > 100 and kept_dabs(tab).all(dab => dab.spot.x < 0.0)
}

test "a melt is taken back, and only a stroke that counts ends the chance to put it back" {
  set_time_limit(5m)
  tab = open_bare_page()
  tab.type("Warmth", "5")
  press_for(tab, 5s, 0.0, 0.0)
  wait(15s)
  tower = kept_dabs(tab)
  tab.click("Melt")
  press_for(tab, 3s, 0.0, 0.0)
  wait(15s)
  expect kept_dabs(tab) != tower and tooltip_of(tab, "Take back") == "Take back the melting"
  use(tab, "Take back")
  wait(10s)
  expect kept_dabs(tab) == tower and is_chosen(tab, "Melt")

  tab.click("Poke")
  press_for(tab, 200ms, 0.0, 0.0)
  tab.click("Melt")
  press_for(tab, 1s, 60.0, 30.0)
  tab.click("Lemon")
  expect tooltip_of(tab, "Put back") == "Put back the melting"
  tab.click("Pipe")
  pipe_a_dollop(tab, -60.0, -30.0)
  expect tab.is_disabled("Put back")
  use(tab, "Take back", times: 2)
  expect figures(tab) == bare and tab.is_disabled("Take back")
}

test "new icing lands on what's there now, a scrape is taken back, and a reload has no strokes" {
  set_time_limit(5m)
  tab = open_bare_page()
  pipe_a_dollop(tab, -50.0, -30.0)
  pink = kept_dabs(tab)
  tab.click("Violet")
  pipe_a_dollop(tab, -50.0, -30.0)
  use(tab, "Take back")
  tab.click("Lemon")
  pipe_a_dollop(tab, -50.0, -30.0)
  (before, both) = (figures(tab), kept_dabs(tab))
  expect both[..pink.size] == pink and both.size < pink.size * 5 / 2
  expect both[pink.size..].all(dab => pink.any(older => (older.spot - dab.spot).length() < 15.0))
  for i in pink.size..both.size {
    dab = both[i]
    is_held_up = dab.top <= dab.thickness + dab.radius or both[..i].any(older => {
      dab.overlap(older) > 0.0 and dab.top <= older.top + dab.thickness + dab.radius
    })

    expect is_held_up
  }

  use(tab, scrape)
  expect notices(tab) == 1
  use(tab, "Take back")
  expect figures(tab) == before and tooltip_of(tab, "Put back") == "Put back the scrape"
  expect notices(tab) == 0
  wait(3s)
  reload(tab)
  expect figures(tab) == before and kept_dabs(tab) == both and has_no_strokes(tab)
}

test "Undo and Switch back are swaps, and taking one back dismisses every such notice" {
  set_time_limit(5m)
  tab = open_bare_page()
  pipe_a_dollop(tab, -50.0, -30.0)
  before = figures(tab)
  for button in [scrape, "Undo", scrape, "Undo"] { use(tab, button) }
  use(tab, css(".toast:first-child button", text: "Switch back"))
  expect figures(tab) == bare and tooltip_of(tab, "Take back") == "Take back the swap"
  expect notices(tab) == 2
  use(tab, "Take back")
  expect figures(tab) == before and tooltip_of(tab, "Put back") == "Put back the swap"
  expect notices(tab) == 0
  use(tab, "Take back")
  expect figures(tab) == bare and tooltip_of(tab, "Take back") == "Take back the scrape"
}

test "the keys take back a recipe or a press that's still held, and then nothing leaves the bag" {
  set_time_limit(5m)
  tab = open_bare_page()
  pipe_a_dollop(tab, -50.0, -30.0)
  before = figures(tab)
  tab.click("Coils")
  wait(5s)
  coils = figures(tab)
  tab.press_in("Height", "ctrl+z")
  wait(100ms)
  expect figures(tab) == before and is_chosen(tab, "By hand") and tab.value("Spin") == "35"
  wait(10s)
  expect figures(tab) == before
  tab.press("ctrl+shift+z")
  wait(5s)
  expect figures(tab).in_bag == coils.in_bag < before.in_bag - 5000

  point_at(tab, 0.0, 40.0)
  tab.pointer_down()
  wait(2s)
  expect figures(tab).in_bag < coils.in_bag - 3000
  tab.press("ctrl+z")
  for step in 0..6 {
    point_at(tab, F64(step) * -10.0, 40.0)
    wait(500ms)
    expect figures(tab).in_bag == coils.in_bag
  }

  expect kept(tab).table.nozzle.position.x > 70.0
  tab.pointer_up()
  tab.pointer_down()
  expect flow(tab) > 2000
}

test "a held Melt, or a held space bar, does nothing more once it's taken back" {
  set_time_limit(5m)
  tab = open_bare_page()
  pipe_a_dollop(tab, 0.0, 0.0)
  (before, dabs) = (figures(tab), kept_dabs(tab))
  tab.click(each("Pipe", "Melt"))
  tab.focus(css("canvas"))
  tab.key_down("space")
  wait(1s)
  tab.press("meta+z")
  tab.key_repeat("space")
  wait(3s)
  expect figures(tab) == before and kept_dabs(tab) == dabs and tab.is_enabled("Put back")
}

test "the keys work from a notice, from a button that's just been disabled, and in a hurry" {
  set_time_limit(5m)
  tab = open_bare_page()
  pipe_a_dollop(tab, 0.0, 0.0)
  before = figures(tab)
  use(tab, "Take back")
  tab.press("meta+shift+z")
  wait(100ms)
  expect figures(tab) == before
  use(tab, scrape)
  tab.press_in("Undo", "ctrl+z")
  wait(100ms)
  expect figures(tab) == before

  // These all come before the next frame.
  for key in ["ctrl+z", "ctrl+z", "ctrl+shift+z"] { tab.press(key) }
  press_for(tab, 1s, 50.0, -30.0)
  wait(5s)
  expect shows(tab, "pink", 50.0, -30.0) and shows(tab, "pink", 0.0, 0.0)
}

test "keys with nothing to do don't end the tour, dismiss a notice or start the keeping" {
  set_time_limit(5m)
  tab = open_page()
  tab.press("ctrl+z")
  wait(2s)
  tab.press("ctrl+shift+z")
  wait(2s)
  expect tab.is_visible("Stop the show") and tab.stored_keys(:local).is_empty()
  use(tab, scrape)
  tab.press("ctrl+shift+z")
  wait(1s)
  expect tab.is_visible("Undo")
}

test "the tour is ten strokes" {
  set_time_limit(10m)
  tab = open_page(screen: :small)
  wait(82s)
  expect tab.is_visible("Play them all")
  wait(15s)
  whole = figures(tab)
  for in_bag in [220_000, 224_200] {
    use(tab, "Take back")
    expect (figures(tab).in_bag - in_bag).abs() < 300
  }

  use(tab, "Take back", times: 8)
  expect figures(tab) == bare and tab.is_disabled("Take back")
  use(tab, "Put back", times: 10)
  expect figures(tab) == whole and tab.is_disabled("Put back")
}

test "of 22 presses, just the last 20 can be taken back" {
  set_time_limit(5m)
  tab = open_bare_page()
  var in_bag = List<Int>()
  for press in 0..22 {
    in_bag.push(figures(tab).in_bag)
    press_for(tab, 500ms, 66.0 - F64(press) * 6.0, -30.0)
    wait(1s)
  }

  left = figures(tab).in_bag
  for press in reverse 2..22 {
    use(tab, "Take back")
    expect figures(tab).in_bag == in_bag[press]
  }

  expect tab.is_disabled("Take back")
  use(tab, "Put back", times: 20)
  expect figures(tab).in_bag == left and tab.is_disabled("Put back")
}

test "a whole bag's worth is taken back and put back, and then isn't written again" {
  set_time_limit(10m)
  tab = open_bare_page(screen: :small)
  for (slider, value) in [("Height", "30"), ("Squeeze", "150"), ("Spin", "150")] {
    tab.type(slider, value)
  }

  var strokes = 0
  while caption(tab) != "The bag is empty" {
    tab.press_in(css("canvas"), if strokes % 24 < 12 { "left" } else { "right" })
    hold_space(tab, 4s)
    strokes += 1
  }

  tab.type("Spin", "0")
  wait(15s)
  before = figures(tab)
  hold_space(tab, 500ms)
  use(tab, "Take back")
  expect strokes >= 20 and figures(tab).in_bag > 0 and caption(tab) != "The bag is empty"
  use(tab, "Put back")
  tab.type("Spin", "60")
  wait(15s)

  // The stand is turning, so any save would have another angle.
  written = kept_bytes(tab)
  wait(10s)
  expect kept_bytes(tab) == written
  reload(tab)
  expect figures(tab) == before and caption(tab) == "The bag is empty"
}

test "a scrape can still be taken back once its notice has gone" {
  set_time_limit(5m)
  tab = open_bare_page()
  pipe_a_dollop(tab, 0.0, -50.0)
  noted = figures(tab)
  use(tab, scrape)
  expect notices(tab) == 1
  point_at(tab, 0.0, 0.0)
  wait(1m)
  expect notices(tab) == 0 and figures(tab) == bare
  use(tab, "Take back")
  expect figures(tab) == noted
}
