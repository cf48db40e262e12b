// The seven signs, and what a patch of ink has to look like to count as each.
import json { Json }
import math { tau }
import ./ink { Ink }
import ./point { Point, polar }

pub table Sign | article: Str | title: Str    | description: Str {
  fork         | "a"          | "The Fork"    | "One road that becomes two."
  ring         | "a"          | "The Ring"    | "A wall of blue with no gate in it."
  island       | "an"         | "The Island"  | "A solid blot that touches nothing."
  cross        | "a"          | "The Cross"   | "Four arms from a single heart."
  moon         | "a"          | "The Moon"    | "A curve that fails to close."
  serpent      | "a"          | "The Serpent" | "A line that keeps changing its mind."
  spiral       | "a"          | "The Spiral"  | "A path that winds past its own beginning."
}

pub Sign is Json

pub fn Sign.with_article(self) -> Text { "{@article} {@name}" }

const ray_count = 36
const steps = 96

// Arms are counted where they pass this far from the center.
const arm_reach = 0.58

// The sign that the ink shows, judged by its shape alone.
pub fn recognize(ink: Ink) -> Sign? {
  if ink.blue_regions() != 1 or around(ink, 1.0).has(true) { return none }
  if ink.is_blue(Point {}) { recognize_solid(ink) } else { recognize_hollow(ink) }
}

// A shape that covers the center is known by the arms that reach out from it.
fn recognize_solid(ink: Ink) -> Sign? {
  if ink.pale_regions() != 1 { return none }
  match crossings(around(ink, arm_reach)) {
    0 => :island
    2 if rays().any(ray => crossings(along(ink, ray * -1.0, ray)) >= 3) => :serpent
    3 => :fork
    4 => :cross
    else => none
  }
}

// A shape that bends round the center is known by the walls that are met on each way out.
fn recognize_hollow(ink: Ink) -> Sign? {
  walls = rays().map(ray => crossings(along(ink, Point {}, ray)))
  open = walls.count(met => met == 0)
  doubled = walls.count(met => met >= 2)
  match ink.pale_regions() {
    2 if open == 0 and doubled == 0 => :ring
    1 if open == 0 and doubled >= ray_count / 4 => :spiral
    1 if doubled == 0 and ray_count / 6 <= open <= ray_count / 2 => :moon
    else => none
  }
}

fn rays() -> List<Point> {
  List.filled_by(ray_count, i => polar(tau * F64(i) / F64(ray_count), 1.0))
}

// Whether each step of a walk is on blue. This walk is a circle, and ends where it began.
fn around(ink: Ink, radius: F64) -> List<Bool> {
  List.filled_by(steps + 1, i => ink.is_blue(polar(tau * F64(i % steps) / F64(steps), radius)))
}

fn along(ink: Ink, start: Point, end: Point) -> List<Bool> {
  List.filled_by(steps + 1, i => ink.is_blue(start.toward(end, F64(i) / F64(steps))))
}

// How many times a walk steps from pale onto blue.
fn crossings(walk: [Bool]) -> Int {
  var count = 0
  for i in 1..walk.size {
    if walk[i] and not walk[i - 1] { count += 1 }
  }

  count
}
