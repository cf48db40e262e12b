// The curve along which a rumor flies, and the sparks that it leaves.
import math { tau }
import ../rules/point { Point, polar }

pub type Trail { from: Point, bend: Point, to: Point }

// `share` is how far along its trail a spark lies, from 0 to 1.
pub data Spark { share: F64, center: Point, radius: F64 }

// All that's within `radius` of a level line, which has this center and length.
pub data Obstacle { center: Point, length: F64, radius: F64 }

// A spark's center keeps this far from an obstacle, which is more than any spark's radius.
const clearance = 4.0

// An arch, bent as little as it takes to miss every obstacle. It's none if no bend will do.
pub fn around(obstacles: [Obstacle], from: Point, to: Point) -> Trail? {
  arch = from.toward(to, 0.5) + Point((to.y - from.y) * 0.2, -90.0)
  for distance in 0..=600 by 20 {
    for degrees in 0..360 by 5 {
      trail = Trail { from, bend: arch + polar(F64(degrees) / 360.0 * tau, F64(distance)), to }
      if trail.misses(obstacles) { return trail }
    }
  }

  none
}

fn Trail.misses(self, obstacles: [Obstacle]) -> Bool {
  @sparks().all(spark => obstacles.all(each => each.distance_to(spark.center) >= clearance))
}

fn Obstacle.distance_to(self, place: Point) -> F64 {
  offset = place - @center
  Point(max(offset.x.abs() - @length / 2.0, 0.0), offset.y).length() - @radius
}

pub fn Trail.at(self, share: F64) -> Point {
  @from.toward(@bend, share).toward(@bend.toward(@to, share), share)
}

// They're about 11 apart, and closer in a tight turn, where the speed falls toward nothing.
pub fn Trail.sparks(self) -> List<Spark> {
  var sparks = List<Spark>(), share = 0.0
  while share < 1.0 {
    sparks.push(Spark { share, center: @at(share), radius: 1.0 + 2.0 * share })
    speed = 2.0 * (@bend - @from).toward(@to - @bend, share).length()
    share += 11.0 / max(speed, 200.0)
  }

  sparks
}
