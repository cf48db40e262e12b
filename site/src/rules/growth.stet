// Proposes ink that ought to look like a sign. Nothing here is trusted: a stain keeps a proposal
// only if `recognize` sees that sign in it.
import math { pi, tau }
import random { Rng }
import extra/perlin { Noise }
import ./ink { Ink }
import ./point { Point, polar }
import ./sign { Sign }

// A vein is a run of dabs, and its width changes smoothly from each to the next.
type Dab { center: Point, radius: F64 }
type Vein { dabs: List<Dab> }

pub fn propose(sign: Sign, edit rng: Rng) -> Ink {
  veins = sketch(sign, edit rng)
  tilt = between(edit rng, 0.0, tau)
  across = Noise { grid_spacing: 0.7, seed: rng.next(), octaves: 3 }
  down = Noise { ..across, seed: rng.next() }
  wobble = if sign == :island { 0.15 } else { 0.075 }
  Ink.sampled(point => {
    drift = Point(across.sample(point.x, point.y), down.sample(point.x, point.y))
    depth_in(veins, (point + drift * wobble).turned(tilt))
  })
}

fn sketch(sign: Sign, edit rng: Rng) -> List<Vein> {
  match sign {
    :fork => {
      spread = between(edit rng, 0.62, 0.8)
      arms([pi, spread, -spread], edit rng)
    }
    :cross => arms([0.0, pi / 2.0, pi, -pi / 2.0], edit rng)
    :ring => {
      radius = between(edit rng, 0.48, 0.64)
      [vein(16, t => dab(polar(tau * t, radius), 0.115 + 0.035 * (tau * t).sin()))]
    }
    :island => [vein(2, t => dab(Point(0.22 * t - 0.08, 0.0), 0.35 - 0.06 * t))]
    :moon => {
      sweep = between(edit rng, 3.5, 4.1)
      [vein(12, t => dab(polar(sweep * t, 0.54), 0.035 + 0.19 * (pi * t).sin()))]
    }
    :serpent => {
      swing = between(edit rng, 0.2, 0.27)
      [vein(18, t => dab(Point(1.6 * t - 0.78, swing * (tau * 2.0 * t).sin()), 0.115 - 0.06 * t))]
    }
    :spiral => {
      turns = between(edit rng, 1.45, 1.6)
      [vein(24, t => dab(polar(tau * turns * t, 0.19 + 0.6 * t), 0.095 - 0.03 * t))]
    }
  }
}

fn arms(headings: [F64], edit rng: Rng) -> List<Vein> {
  headings.map(heading => {
    length = between(edit rng, 0.7, 0.86)
    curl = between(edit rng, -0.2, 0.2)
    vein(4, t => dab(polar(heading + curl * t, length * t), 0.125 - 0.055 * t))
  })
}

// `dab_at` is given how far along the vein it is, from 0 to 1.
fn vein(segments: Size, dab_at: fn(F64) -> Dab) -> Vein {
  Vein { dabs: List.filled_by(segments + 1, i => dab_at(F64(i) / F64(segments))) }
}

fn dab(center: Point, radius: F64) -> Dab { Dab { center, radius } }

fn depth_in(veins: [Vein], point: Point) -> F64 {
  var deepest = -1.0
  for each in veins {
    for i in 1..each.dabs.size {
      deepest = max(deepest, depth_between(each.dabs[i - 1], each.dabs[i], point))
    }
  }

  deepest
}

fn depth_between(start: Dab, end: Dab, point: Point) -> F64 {
  share = point.share_along(start.center, end.center)
  radius = start.radius + (end.radius - start.radius) * share
  radius - point.distance_to(start.center.toward(end.center, share))
}

fn between(edit rng: Rng, low: F64, high: F64) -> F64 { low + (high - low) * rng.float() }
