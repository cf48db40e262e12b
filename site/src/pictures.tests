// Finds a point of a painting on the screen, for the page tests.
import test_tabs { BrowserTab, TestColor }
import ./rules/point { Point }

// Every mushroom is painted in a square of this many units, and so is the evening's map.
const side = 720.0

// A canvas at the size that it has now. `scale` is how many pixels each unit takes.
pub type Picture { tab: BrowserTab, canvas: Text, pub readonly scale: F64 }

pub fn Picture.new(tab: BrowserTab, canvas: Str) -> Picture {
  Picture { tab, canvas, scale: tab.bounding_box(canvas).width / side }
}

// This is measured from the canvas's corner.
pub fn Picture.on_screen(self, point: Point) -> Point { point * @scale }

pub fn Picture.color_at(self, point: Point) -> TestColor {
  place = @on_screen(point)
  @tab.color_at(@canvas, place.x, place.y)
}
