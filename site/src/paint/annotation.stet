// The circles and tags with which the oracle and the villagers point things out.
import browser
import ../rules/circling
import ../rules/lore { Belief }
import ../rules/point { Point }
import ../rules/stain { Mark, mark_radius }
import ./brush { Pen }

const line_width = 4.5

// The oracle's tags hang below a mark and the villagers' above, so that both can fit.
table Hand | color: Str | tag_drop: F64 {
  oracle   | "#c8381b"  | 84.0
  villager | "#1d6b45"  | -88.0
}

pub type Annotation { hand: Hand, line: List<Point>, center: Point, tag: Text }

pub fn by_oracle(mark: Mark, line: [Point], tag: Str) -> Annotation {
  Annotation { hand: :oracle, line, center: mark.spot.center(), tag }
}

pub fn by_villager(belief: Belief) -> Annotation {
  mark = belief.sighting.mark()
  line = circling.loop_round(mark, mark_radius + 8.0)
  Annotation { hand: :villager, line, center: mark.spot.center(), tag: belief.holder.called }
}

pub fn paint_all(pen: Pen, annotations: [Annotation]) {
  for each in annotations {
    brush.apart(pen, () => {
      if each.hand == :villager { pen.set_line_dash([9.0, 10.0]) }
      paint_line(pen, each.line, each.hand, line_width)
    })
  }

  for each in annotations {
    brush.tag(pen, each.tag, each.center + Point(0.0, each.hand.tag_drop), each.hand.color)
  }
}

pub fn paint_oracles_line(pen: Pen, line: [Point], width: F64 = line_width) {
  paint_line(pen, line, :oracle, width)
}

fn paint_line(pen: Pen, line: [Point], hand: Hand, width: F64) {
  if line.size < 2 { return }

  path = "M" + line.map(point => "{point.x} {point.y}").join(" L")
  brush.stroke(pen, path, "rgb(255 248 225 / 0.6)", width * 1.8)
  brush.stroke(pen, path, hand.color, width)
}
