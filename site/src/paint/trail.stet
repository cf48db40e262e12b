// The curve along which a rumor flies, and the sparks that it leaves.
import ../rules/point { Point }

pub type Trail { from: Point, bend: Point, to: Point }

// `share` is how far along its trail a spark lies, from 0 to 1.
pub data Spark { share: F64, center: Point, radius: F64 }

pub fn Trail.new(from: Point, to: Point) -> Trail {
  Trail { from, bend: from.toward(to, 0.5) + Point((to.y - from.y) * 0.2, -90.0), to }
}

pub fn Trail.at(self, share: F64) -> Point {
  @from.toward(@bend, share).toward(@bend.toward(@to, share), share)
}

pub fn Trail.sparks(self) -> List<Spark> {
  count = (@from.distance_to(@to) / 11.0).to_int_clamped(1, 100)
  List.filled_by(count, i => {
    share = F64(i) / F64(count)
    Spark { share, center: @at(share), radius: 1.0 + 2.0 * share }
  })
}
