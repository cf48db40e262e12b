import test_tabs { css }
import ../player { board, open_at, slice }

with test_tabs

test "on a phone that's held sideways, a thumb can scroll past the sliced mushroom" {
  set_time_limit(2m)
  tab = open_at(:visit(:tuesday, :pip))
  tab.resize(568, 320)
  slice(tab)
  box = tab.bounding_box(board())
  tab.scroll_by(board(), 0.0, box.y + box.height / 2.0 - 160.0)
  before = tab.bounding_box(board()).y

  top = tab.bounding_box(css(".page")).y
  tab.finger_down(css(".page"), 60.0, 260.0 - top)
  tab.finger_move(css(".page"), 60.0, 60.0 - top)
  tab.finger_up()
  expect tab.bounding_box(board()).y < before - 100.0
}

// A swipe on the mushroom draws a line, so a thumb needs this much of something else to scroll by.
const thumb = 44.0

test "in a window of any shape, the whole mushroom fits, and leaves room for a thumb" {
  set_time_limit(5m)
  tab = open_at(:visit(:tuesday, :pip))
  slice(tab)
  for width in [320, 360, 480, 568, 640, 740, 844, 896, 897, 1280] {
    for height in [240, 320, 360, 414, 568, 800] {
      tab.resize(width, height)
      box = tab.bounding_box(board())
      expect box.height + thumb <= F64(height) and box.width <= F64(width)

      // It isn't shrunk by much more than that takes.
      expect box.width.round() == box.height.round()
      expect box.width >= min(F64(width) / 2.0, F64(height) - 100.0)
    }
  }
}
