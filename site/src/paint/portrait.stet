import browser
import ../rules/point { Point }
import ../rules/villager { Villager }
import ./brush { Pen, disc, fill, stroke }
import ./looks

pub const size = 100.0

pub table Mood | brows: Str                                | mouth: Str {
  worried      | "M36 46 L45 43 M55 43 L64 46"             | "M46 70 Q50 68 54 70"
  eager        | "M37 44 Q41 41 45 43 M55 43 Q59 41 63 44" | "M48 70 a2 2.4 0 1 0 0 -.1"
  stern        | "M36 43 L46 47 M54 47 L64 43"             | "M45 70 L55 69"
  glad         | "M37 45 Q41 42 45 44 M55 44 Q59 42 63 45" | "M43 68 Q50 76 57 68"
  puzzled      | "M36 46 H45 M55 43 Q60 39 64 43"          | "M45 71 Q48 68 51 70 T56 69"
  glum         | "M36 48 L45 44 M55 44 L64 48"             | "M44 72 Q50 66 56 72"
}

const frame = "M0 50 a50 50 0 1 0 0 -.1 Z"
const head = "M28 52 C28 22 72 22 72 52 C72 88 28 88 28 52 Z"
const line_color = "#35211a"

pub fn paint(pen: Pen, villager: Villager, mood: Mood) {
  look = looks.of(villager)
  brush.within(pen, frame, () => {
    fill(pen, frame, look.backdrop)
    for (path, color) in look.behind { fill(pen, path, color) }
    fill(pen, "M12 104 C14 74 86 74 88 104 Z", look.coat)
    paint_head(pen, look.skin)
    for (path, color) in look.in_front { fill(pen, path, color) }
    paint_features(pen, mood)
  })
}

fn paint_head(pen: Pen, skin: Str) {
  fill(pen, "M42 72 H58 V83 Q50 90 42 83 Z", skin)
  for x in [28.0, 72.0] { disc(pen, Point(x, 56.0), 4.5, skin) }
  fill(pen, head, skin)
  for x in [36.0, 64.0] { disc(pen, Point(x, 61.0), 4.5, "rgb(210 70 60 / 0.22)") }
}

fn paint_features(pen: Pen, mood: Mood) {
  for x in [41.0, 59.0] { disc(pen, Point(x, 52.0), 2.4, line_color) }
  stroke(pen, "M51 54 Q55 61 49 61", "rgb(90 40 20 / 0.45)", 1.5)
  stroke(pen, mood.brows, line_color, 1.7)
  stroke(pen, mood.mouth, "#5c2019", 1.9)
}
