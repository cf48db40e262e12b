// The handbook's illustrations, which are copied from the very mushrooms that were read.
import browser
import ../rules/point { Point }
import ../rules/reading { Reading }
import ../rules/stain { Sighting, board_size }
import ./annotation
import ./brush { Pen }
import ./mushroom
import ./slice

pub const size = 200.0

// One mark, as if under a lens.
pub fn paint_close_up(pen: Pen, sighting: Sighting) {
  middle = Point(size, size) / 2.0
  brush.disc(pen, middle, size / 2.0, "#fbf3d5")
  brush.glow(pen, middle, size / 2.0, "70 150 210", 0.3)
  brush.placed(pen, middle - sighting.mark().spot.center(), 1.0, () => {
    slice.paint_mark(pen, sighting.mark(), sighting.stain.grain)
  })
}

// The whole slice, with the circle that the oracle drew on it.
pub fn paint_specimen(pen: Pen, reading: Reading) {
  sliced = reading.sighting.stain
  brush.placed(pen, Point {}, size / board_size, () => {
    mushroom.paint_engraving(pen)
    slice.paint_bruise(pen, sliced, side: 90)
    for mark in sliced.marks { slice.paint_mark(pen, mark, sliced.grain, side: 64) }
    annotation.paint_oracles_line(pen, reading.circle, width: 11.0)
  })
}
