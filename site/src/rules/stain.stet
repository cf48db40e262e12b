// The stain on one sliced mushroom, which lies on a square cutting board.
import json { Json }
import random { Rng }
import ./growth
import ./ink { Ink }
import ./point { Point }
import ./sign { Sign, recognize }

pub const board_size = 720.0

// A mark's ink reaches no further than this from its center.
pub const mark_radius = 88.0

pub type Part = cap | stem
pub Part is Json

pub table Spot | part: Part | x: F64 | y: F64 | whereabouts: Str {
  left         | :cap       | 192.0  | 210.0  | "on the left of the cap"
  crown        | :cap       | 360.0  | 152.0  | "at the top of the cap"
  right        | :cap       | 528.0  | 210.0  | "on the right of the cap"
  neck         | :stem      | 360.0  | 384.0  | "high in the stem"
  foot         | :stem      | 360.0  | 566.0  | "low in the stem"
}

pub fn Spot.center(self) -> Point { Point(@x, @y) }

// One feature of a stain. It's never called anything but what its ink shows.
pub type Mark { pub readonly sign: Sign, pub readonly spot: Spot, pub readonly ink: Ink }
  claim recognize(@ink) == @sign

fn grow_mark(sign: Sign, spot: Spot, edit rng: Rng) -> Mark {
  claim result.sign == sign

  loop {
    ink = growth.propose(sign, edit rng)
    if recognize(ink) == sign { return Mark { sign, spot, ink } }
  }
}

// The grain varies the pale bruise that's painted round the marks.
pub data Stain { marks: List<Mark>, grain: u64 }

// Grows each of the signs in a spot of its own.
pub fn grow(signs: [Sign], edit rng: Rng) -> Stain {
  require signs.size <= Spot.all.size

  spots = rng.sample(Spot.all, signs.size)
  var marks = List<Mark>()
  for i, sign in signs { marks.push(grow_mark(sign, spots[i], edit rng)) }

  Stain { marks: marks.sorted_by(mark => Int(mark.spot)), grain: rng.next() }
}

// The signs, and then others at random until there are `count` different ones.
pub fn padded(signs: [Sign], count: Size, edit rng: Rng) -> List<Sign> {
  signs + rng.sample(Sign.all.filter(sign => not signs.has(sign)), count - signs.size)
}

pub fn Stain.has(self, sign: Sign) -> Bool {
  claim result == any mark in @marks { recognize(mark.ink) == sign }

  @marks.any(mark => mark.sign == sign)
}

// One mark of a stain that somebody has picked out. Every sign that's read or named is one of
// these.
pub data Sighting { stain: Stain, index: Int } where 0 <= index < stain.marks.size

pub fn Sighting.mark(self) -> Mark { @stain.marks[@index] }

pub fn Sighting.sign(self) -> Sign {
  claim recognize(@stain.marks[@index].ink) == result
  claim @stain.has(result)

  @mark().sign
}

pub fn Sighting.part(self) -> Part { @mark().spot.part }
