import test_tabs { css, open_tab, wait }

test "a blue sleeve crosses the stage" with test_tabs {
  tab = open_tab("/")
  wait(50ms)
  wool = tab.color_at(css("#stage"), 500.0, 390.0)
  expect wool.b > wool.g > wool.r
}

test "burrs grow in the hedge" with test_tabs {
  tab = open_tab("/")
  wait(50ms)
  husk = tab.color_at(css("#stage"), 615.0, 634.0)
  expect husk.r > husk.g > husk.b
}

test "a burr that's dragged to the sleeve stays there" with test_tabs {
  tab = open_tab("/")
  tab.set_frame_rate(10)
  tab.point_at(css("#stage"), 705.0, 672.0)
  tab.pointer_down()
  tab.point_at(css("#stage"), 705.0, 480.0)
  wait(1s)
  tab.pointer_up()
  wait(1s)
  husk = tab.color_at(css("#stage"), 705.0, 520.0)
  expect husk.r > husk.g > husk.b
}
