// The villagers' houses, the signs that they know, and the gossip that flies between them.
import browser
import ../rules/point { Point }
import ../rules/sign { Sign }
import ../rules/villager { Villager }
import ./brush { Pen, disc, fill, glow, stroke }
import ./glyph
import ./looks
import ./portrait
import ./trail { Obstacle, Trail }

table doorstep(villager: Villager) -> Point {
  :hesper => Point(180.0, 290.0)
  :wren   => Point(540.0, 286.0)
  :odo    => Point(104.0, 460.0)
  :aldous => Point(366.0, 420.0)
  :marta  => Point(618.0, 456.0)
  :tobias => Point(206.0, 636.0)
  :pip    => Point(516.0, 632.0)
}

// Where a villager's labels go, from their doorstep.
const face_offset = Point(-50.0, -14.0)
const name_offset = Point(10.0, 18.0)
const signs_offset = Point(0.0, 49.0)

const face_radius = 29.0
const sign_spacing = 27.0

pub fn paint_home(pen: Pen, villager: Villager) {
  step = doorstep(villager)
  glow(pen, step - Point(0.0, 14.0), 92.0, "255 200 110", 0.2)
  brush.placed(pen, step, 1.0, () => paint_house(pen, looks.of(villager).coat))
}

// A villager's face, their name and the signs that they've learned.
pub fn paint_labels(pen: Pen, villager: Villager, known: [Sign]) {
  step = doorstep(villager)
  face = step + face_offset
  disc(pen, face, face_radius, "#f6eed9")
  brush.placed(pen, face - Point(27.0, 27.0), 0.54, () => portrait.paint(pen, villager, :glad))
  brush.tag(pen, villager.called, step + name_offset, "rgb(10 16 32 / 0.6)")
  for i, sign in known {
    across = (F64(i) - F64(known.size - 1) / 2.0) * sign_spacing
    paint_glyph(pen, sign, step + signs_offset + Point(across, 0.0), "#a9d4ff")
  }
}

// The room that those labels take. Every name is given enough for the longest.
pub fn room_for_labels(villager: Villager, signs: Int) -> List<Obstacle> {
  step = doorstep(villager)
  var room: List<Obstacle> = [
    Obstacle { center: step + face_offset, length: 0.0, radius: face_radius },
    Obstacle { center: step + name_offset, length: 72.0, radius: 15.0 },
  ]
  if signs > 0 {
    length = F64(signs - 1) * sign_spacing
    room.push(Obstacle { center: step + signs_offset, length, radius: 14.0 })
  }

  room
}

fn paint_house(pen: Pen, roof: Str) {
  fill(pen, "M22 -60 V-86 H32 V-50 Z", "#5b5260")
  fill(pen, "M-38 0 V-44 H42 V0 Z", "#b9ae9f")
  stroke(pen, "M-37 0 V-44 M41 0 V-44 M10 0 V-44 M-37 0 H41", "#4a382e", 2.5)
  fill(pen, "M-48 -40 L-30 -76 Q2 -80 34 -76 L52 -40 Q2 -36 -48 -40 Z", roof)
  stroke(pen, "M-40 -52 Q2 -49 44 -52 M-34 -64 Q2 -63 38 -64", "rgb(0 0 0 / 0.2)", 1.5)
  fill(pen, "M-14 0 V-20 a8 8 0 0 1 16 0 V0 Z", "#4a382e")
  fill(pen, "M18 -30 h16 v16 h-16 Z", "#ffd979")
  stroke(pen, "M18 -30 h16 v16 h-16 Z M26 -30 v16 M18 -22 h16", "#4a382e", 1.5)
}

// Where a rumor comes to rest.
fn perch(villager: Villager) -> Point { doorstep(villager) + Point(-12.0, -92.0) }

// If there's room, a trail keeps away from the neighbors' perches too, lest it seem to end at one.
pub fn trail_between(teller: Villager, hearer: Villager, labels: [Obstacle]) -> Trail {
  (from, to) = (doorstep(teller) + Point(27.0, -88.0), perch(hearer))
  perches = Villager.all
    .filter(other => other != teller and other != hearer)
    .map(other => Obstacle { center: perch(other), length: 0.0, radius: 36.0 })
  if trail.around(labels + perches, from, to) is some(roomy) { return roomy }
  trail.around(labels, from, to) else panic("there's a way even if everyone knows every sign")
}

// The growing sparks that a rumor has left so far.
pub fn paint_trail(pen: Pen, way: Trail, progress: F64) {
  for spark in way.sparks() {
    if spark.share < progress { disc(pen, spark.center, spark.radius, "#e9c46f") }
  }
}

// A sign on its way from one house to another.
pub fn paint_rumor(pen: Pen, way: Trail, sign: Sign, progress: F64) {
  if progress <= 0.0 { return }

  place = way.at(progress)
  glow(pen, place, 46.0, "255 214 120", 0.55)
  disc(pen, place, 18.0, "#fbeec4")
  paint_glyph(pen, sign, place, "#1c3a94")
}

fn paint_glyph(pen: Pen, sign: Sign, center: Point, color: Str) {
  brush.placed(pen, center, 1.0, () => stroke(pen, glyph.path(sign), color, 2.6))
}
