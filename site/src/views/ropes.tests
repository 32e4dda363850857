// Whatever left a rope on the bag, only a flow that's steered may draw it across the cake.
import random
import test_tabs { BrowserTab, css, wait }
import ./gestures { has_icing_between }
import ../helpers { figures, open_page, reload }
import ../keeper { kept_dabs }
import ../picture/camera { Camera }
import ../rules/space { vec2, vec3 }

with test_tabs

type Way = tap | press | arrows
type Interruption = nothing | take_back | put_back | reload

// Takes the bag by hand to the left or right of the cake, and gives it time to get there.
fn cross(tab: BrowserTab, way: Way, is_to_left: Bool) {
  if way is :arrows {
    for _ in 0..42 {
      tab.press_in(css("canvas"), if is_to_left { "left" } else { "right" })
    }

    wait(1s)
    return
  }

  canvas = tab.bounding_box(css("canvas"))
  camera = Camera.fitting(vec2(canvas.width, canvas.height), 0.0)
  pixel = camera.project(vec3(if is_to_left { -55.0 } else { 55.0 }, -30.0, 0.0))
  tab.point_at(css("canvas"), pixel.x, pixel.y)
  tab.pointer_down()
  if way is :tap { tab.pointer_up() }
  wait(1s)
  if way is :press { tab.pointer_up() }
}

// Hiding the tab saves this very moment.
fn save(tab: BrowserTab) {
  tab.hide()
  wait(10ms)
  tab.show()
}

fn is_middle_bare(tab: BrowserTab) -> Bool {
  save(tab)
  not has_icing_between(kept_dabs(tab), -15.0, 15.0)
}

fn open_small_still_page() -> BrowserTab {
  tab = open_page()
  tab.resize(300, 500)
  for (slider, value) in [("Spin", "0"), ("Height", "30")] { tab.type(slider, value) }
  tab.click("By hand")
  wait(1s)
  tab
}

test "with By hand chosen, no press or arrow key drags an earlier rope" {
  set_time_limit(5m)
  tab = open_small_still_page()
  var dice = random.new(each(1..=3))
  for round in 0..8 {
    tab.type("Warmth", "{5 + dice.below(31)}")
    (flow, time) = [("Steady", 100ms), ("Steady", 800ms), ("In bursts", 3s)][dice.below(3)]
    tab.click(flow)
    wait(time)
    tab.click("By hand")
    match Interruption.all[dice.below(Interruption.all.size)] {
      :nothing => {}
      :take_back => tab.press("ctrl+z")
      :put_back => for keys in ["ctrl+z", "ctrl+shift+z"] { tab.press(keys) }
      :reload => {
        save(tab)
        reload(tab)
      }
    }

    wait([0s, 100ms, 1s][dice.below(3)])
    cross(tab, Way.all[dice.below(Way.all.size)], round % 2 == 0)
    expect is_middle_bare(tab)
  }

  wait(3s)
  expect is_middle_bare(tab) and figures(tab).laid_down > 5000
}
