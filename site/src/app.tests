import test_tabs { css, open_tab, wait }

test "icing falls on the cake as soon as the page opens" with test_tabs {
  tab = open_tab("/")
  tab.set_frame_rate(10)
  wait(3s)
  expect tab.color_at(css("canvas"), 640.0, 444.0).r < 130
  expect any i in 0..30 {
    tab.color_at(css("canvas"), 700.0 + F64(i) * 3.0, 345.0).r > 200
  }
}
