import random
import ../rules/ink { Ink }
import ../rules/sign { Sign, recognize }

fn opacity_at(picture: [u8], point: Point) -> F64 {
  pixel = (point + Point(1.0, 1.0)) * (F64(mark_side) / 2.0)
  column = pixel.x.to_int_clamped(0, mark_side - 1)
  row = pixel.y.to_int_clamped(0, mark_side - 1)
  F64(picture[(row * mark_side + column) * 4 + 3]) / 255.0
}

test "a mark's deep blue pixels are its ink, give or take a ragged edge" {
  var rng = random.new(each(0..6))
  grown = stain.grow(rng.sample(Sign.all, 5), edit rng)
  for mark in grown.marks {
    picture = of_mark(mark, grown.grain)
    for _ in 0..2000 {
      point = Point(rng.float(), rng.float()) * 2.0 - Point(1.0, 1.0)
      depth = mark.ink.depth_at(point)
      if depth > 0.035 { expect opacity_at(picture, point) > 0.8 }
      if depth < -0.035 { expect opacity_at(picture, point) < 0.65 }
    }
  }
}

test "the sign can still be recognized in the painted pixels" {
  var rng = random.new(each(0..20))
  grown = stain.grow(rng.sample(Sign.all, 5), edit rng)
  for mark in grown.marks {
    picture = of_mark(mark, grown.grain)
    expect recognize(Ink.sampled(point => opacity_at(picture, point) - 0.7)) == mark.sign
  }
}

test "the bruise is never dark enough to pass for a mark" {
  var rng = random.new(each(0..4))
  picture = of_bruise(stain.grow(rng.sample(Sign.all, 5), edit rng))
  for at in 3..picture.size by 4 { expect picture[at] < 170 }
}
