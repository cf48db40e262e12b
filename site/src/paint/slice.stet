// A sliced mushroom on its board.
import browser
import random
import ../rules/stain { Mark, Stain, board_size, mark_radius }
import ../rules/villager { Villager }
import ./brush { Pen, ramp }
import ./looks
import ./mushroom
import ./pigment

// The layers of the picture, each of which is painted once.
pub type Slice {
  bare: HTMLCanvasElement,
  bruise: HTMLCanvasElement,
  marks: HTMLCanvasElement,
  outside: HTMLCanvasElement,
}

// The host is the villager on whose cloth it lies, or none for the oracle's own board.
pub fn Slice.new(stain: Stain, host: Villager?) -> Slice {
  var rng = random.new(stain.grain)
  bare = brush.layer(board_size)
  if host is some(villager) {
    mushroom.paint_cloth(bare, looks.of(villager).coat)
  } else {
    mushroom.paint_board(bare)
  }

  mushroom.paint_inside(bare, edit rng)

  bruise = brush.layer(board_size)
  paint_bruise(bruise, stain)

  // The cap's skin doesn't take the color.
  bruise.global_composite_operation = :destination_out
  brush.stroke(bruise, mushroom.dome, "black", 13.0)

  marks = brush.layer(board_size)
  for mark in stain.marks { paint_mark(marks, mark, stain.grain) }

  outside = brush.layer(board_size)
  mushroom.paint_outside(outside, edit rng)

  Slice { bare: bare.canvas, bruise: bruise.canvas, marks: marks.canvas, outside: outside.canvas }
}

pub fn paint_bruise(pen: Pen, stain: Stain, side: Size = pigment.bruise_side) {
  picture = brush.picture(pigment.of_bruise(stain, side: side), side)
  brush.within(pen, mushroom.flesh, () => cover(pen, picture))
}

pub fn paint_mark(pen: Pen, mark: Mark, grain: u64, side: Size = pigment.mark_side) {
  picture = brush.picture(pigment.of_mark(mark, grain, side: side), side)
  across = mark_radius * 2.0
  pen.draw_image(picture, mark.spot.x - mark_radius, mark.spot.y - mark_radius, across, across)
}

// As `bloom` goes from 0 to 1, the near half falls away, the flesh bruises, and the marks darken.
pub fn Slice.paint(self, pen: Pen, bloom: F64) {
  cover(pen, @bare)
  cover(pen, @bruise, opacity: ramp(bloom, 0.15, 0.7))
  cover(pen, @marks, opacity: ramp(bloom, 0.35, 1.0))

  fall = ramp(bloom, 0.0, 0.35)
  brush.apart(pen, () => {
    pen.translate(-620.0 * fall, 220.0 * fall)
    pen.rotate(-0.45 * fall)
    cover(pen, @outside, opacity: ramp(fall, 1.0, 0.7))
  })
}

fn cover(pen: Pen, layer: HTMLCanvasElement, opacity: F64 = 1.0) {
  pen.global_alpha = opacity
  pen.draw_image(layer, 0, 0, board_size, board_size)
  pen.global_alpha = 1
}
