import test_tabs { css }
import ../player { board, open_at, slice }

with test_tabs

test "on a phone that's held sideways, a thumb can scroll past the sliced mushroom" {
  set_time_limit(2m)
  tab = open_at(5)
  tab.resize(568, 320)
  slice(tab)
  box = tab.bounding_box(board())
  tab.scroll_by(board(), 0.0, box.y + box.height / 2.0 - 160.0)
  before = tab.bounding_box(board()).y

  top = tab.bounding_box(css(".page")).y
  tab.finger_down(css(".page"), 60.0, 260.0 - top)
  tab.finger_move(css(".page"), 60.0, 60.0 - top)
  tab.finger_up()
  expect tab.bounding_box(board()).y < before - 100.0
}
