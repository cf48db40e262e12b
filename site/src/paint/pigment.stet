// Turns a stain into pixels. Deep blue is kept for the ink of the marks, and everything else is a
// pale wash, so the shapes that the eye picks out are the ones that the rules examined.
import extra/perlin { Noise }
import ../rules/point { Point }
import ../rules/stain { Mark, Stain, board_size, mark_radius }
import ./brush { ramp }

// The number of pixels across each kind of picture, at its full size.
pub const mark_side = 240
pub const bruise_side = 300

// Where the cap meets the stem. The bruise seeps from each mark toward here.
const heart = Point(360.0, 270.0)

// The pixels of a mark's patch.
pub fn of_mark(mark: Mark, grain: u64, side: Size = mark_side) -> List<u8> {
  fibers = Noise { grid_spacing: 0.11, seed: grain, octaves: 3, gain: 0.7 }
  pixels(side, share => {
    point = share * 2.0 - Point(1.0, 1.0)
    depth = mark.ink.depth_at(point)
    if depth < -0.32 { return 0.0 }

    fiber = fibers.sample(point.x, point.y * 0.6)
    bleed = ramp(depth + fiber * 0.13, -0.19, 0.05) * ramp(point.length(), 1.0, 0.88)

    // The fibers fray only the pale bleed. If they frayed the core, it could come apart.
    core = ramp(depth, -0.016, 0.016)
    solid = 0.72 + 0.2 * ramp(depth, 0.0, 0.12) + 0.1 * fiber
    0.38 * bleed * (1.0 - core) + solid * core
  })
}

// The pixels of the wash, which covers the whole board.
pub fn of_bruise(stain: Stain, side: Size = bruise_side) -> List<u8> {
  clouds = Noise { grid_spacing: 150.0, seed: stain.grain, octaves: 5, gain: 0.6 }
  pixels(side, share => {
    point = share * board_size
    nearness = seepage(stain, point)
    if nearness <= -1.0 { return 0.0 }

    cloud = clouds.sample(point.x, point.y * 0.8)
    wetness = nearness + cloud * 1.1

    // Pigment gathers at the edge of a wet patch as it dries.
    tide = ramp(wetness, -0.05, 0.03) * (0.06 + 0.07 * ramp(wetness, 0.2, 0.0))
    0.08 * ramp(wetness, -0.4, 0.0) + tide + 0.2 * ramp(wetness, 0.2, 1.1)
  })
}

// It's 1 at the middle of a mark, and falls below 0 where the flesh would stay dry.
fn seepage(stain: Stain, point: Point) -> F64 {
  var most = -1.0
  for mark in stain.marks {
    center = mark.spot.center()
    share = point.share_along(center, heart)
    most =
      max(most, 1.0 - 0.65 * share - point.distance_to(center.toward(heart, share)) / mark_radius)
  }

  most
}

// `strength_at` is given a pixel's place from 0 to 1 each way, and says how stained it is.
fn pixels(side: Size, strength_at: fn(Point) -> F64) -> List<u8> {
  var bytes = List.filled(side * side * 4, u8(0))
  for row in 0..side {
    for column in 0..side {
      strength = strength_at(Point(F64(column) + 0.5, F64(row) + 0.5) / F64(side))
      at = (row * side + column) * 4

      // A thin stain is sea green, and a thick one is indigo.
      bytes[at] = channel(44.0 - 30.0 * strength)
      bytes[at + 1] = channel(158.0 - 130.0 * strength)
      bytes[at + 2] = channel(226.0 - 128.0 * strength * strength)
      bytes[at + 3] = channel(255.0 * strength * (2.0 - strength))
    }
  }

  bytes
}

fn channel(level: F64) -> u8 { u8(level.to_int_clamped(0, 255)) }
