// What a mouse or a finger does on the stage.
import test_tabs { css }
import ./helpers { leaves, open_page, point_at }
import ./rules/plane { vec }

with test_tabs

// The style sheet gives this class the grab cursor.
test "a mouse has the grab cursor over a burr, and not over the leaves" {
  tab = open_page()
  point_at(tab, vec(641.0, 285.0))
  expect tab.count(css("#stage.over-burr")) == 1
  point_at(tab, leaves)
  expect tab.count(css("#stage.over-burr")) == 0
}
