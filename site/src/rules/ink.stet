// A square patch of stained flesh, which runs from -1 to 1 each way. The same patch is examined
// for a sign and painted on the canvas, so the two can't drift apart.
import ./point { Point }

// The number of samples along each side.
const side = 48

// Each sample is how deep inside the blue it lies. It's negative where the flesh is pale.
pub type Ink { depths: Frozen<List<F64>> }

pub fn Ink.sampled(depth_at: fn(Point) -> F64) -> Ink {
  depths = List.filled_by(side * side, i => depth_at(Point(position(i % side), position(i / side))))
  Ink { depths: Frozen.of(depths) }
}

fn position(sample: Int) -> F64 { F64(sample) * 2.0 / F64(side - 1) - 1.0 }

// The sample that comes before a position, and the share of the way from there to the next.
fn locate(along: F64) -> (Int, F64) {
  exact = (along.clamp(-1.0, 1.0) + 1.0) / 2.0 * F64(side - 1)
  sample = exact.floor().to_int_clamped(0, side - 2)
  (sample, exact - F64(sample))
}

pub fn Ink.depth_at(self, point: Point) -> F64 {
  (column, across) = locate(point.x)
  (row, down) = locate(point.y)
  depths = @depths.value
  at = row * side + column
  upper = depths[at] * (1.0 - across) + depths[at + 1] * across
  lower = depths[at + side] * (1.0 - across) + depths[at + side + 1] * across
  upper * (1.0 - down) + lower * down
}

pub fn Ink.is_blue(self, point: Point) -> Bool { @depth_at(point) > 0.0 }

pub fn Ink.blue_regions(self) -> Int { count_regions(@depths.value.map(depth => depth > 0.0)) }

pub fn Ink.pale_regions(self) -> Int { count_regions(@depths.value.map(depth => depth <= 0.0)) }

fn count_regions(take unvisited: List<Bool>) -> Int {
  var regions = 0
  for start in 0..side * side {
    if not unvisited[start] { continue }
    regions += 1
    flood(edit unvisited, start)
  }

  regions
}

fn flood(edit unvisited: List<Bool>, start: Int) {
  var pending: List<Int> = [start]
  while pending.pop() is some(at) {
    if not unvisited[at] { continue }
    unvisited[at] = false
    if at % side > 0 { pending.push(at - 1) }
    if at % side < side - 1 { pending.push(at + 1) }
    if at >= side { pending.push(at - side) }
    if at < side * (side - 1) { pending.push(at + side) }
  }
}
