import random
import ./stain { Spot }

// Its marks are in the order of `Spot`, so the one in the neck is number 3.
fn full_stain() -> Stain {
  var rng = random.new(1)
  stain.grow([:fork, :ring, :island, :moon, :cross], edit rng)
}

fn arc(center: Point, radius: F64, turns: F64) -> List<Point> {
  List.filled_by(41, step => center + polar(tau * turns * F64(step) / 40.0, radius))
}

test "a loop catches its mark whether it goes backward, falls short or goes round twice" {
  line = arc(Spot.neck.center(), 100.0, each(1.0, -1.0, 0.8, 2.0))
  expect judge(full_stain(), line) == :one(Circled { index: 3, line })
}

test "a tap on a mark circles it neatly" {
  expect judge(full_stain(), [Point(400.0, 400.0)]) == :one(neatly(full_stain(), 3))
}

test "a neat circle goes round its own mark and no other" {
  circled = neatly(full_stain(), each(0..5))
  expect judge(full_stain(), circled.line) == :one(circled)
}

test "a loop round two marks, or round none, catches neither" {
  expect judge(full_stain(), arc(Point(360.0, 475.0), 150.0, 1.0)) == :several
  expect judge(full_stain(), arc(Point(80.0, 600.0), 60.0, 1.0)) == :nothing
  expect judge(full_stain(), [Point(100.0, 380.0), Point(600.0, 380.0)]) == :nothing
  expect judge(full_stain(), []) == :nothing
}
