// The circles and tags with which the oracle and the villagers point things out.
import browser
import ../rules/circling
import ../rules/lore { Belief }
import ../rules/point { Point }
import ../rules/quarrel { Quarrel }
import ../rules/reading { Reading }
import ../rules/stain { Mark, Spot, mark_radius }
import ./brush { Pen }

const line_width = 4.5

// The oracle's tags and the villagers' go on opposite sides of a mark, so that both can fit. So do
// the two at a hearing, which have the room to be large enough for the narrowest phone.
table Hand  | color: Str | side: F64 | scale: F64 {
  oracle    | "#c8381b"  | 1.0       | 1.0
  villager  | "#1d6b45"  | -1.0      | 1.0
  reader    | "#1d6b45"  | -1.0      | 1.5
  dissenter | "#68407e"  | 1.0       | 1.5
}

pub type Annotation { hand: Hand, line: List<Point>, spot: Spot, tag: Text }

// The oracle's circle is tagged with the name of its sign, unless it's given other words.
pub fn by_oracle(mark: Mark, line: [Point], words: Str? = none) -> Annotation {
  Annotation { hand: :oracle, line, spot: mark.spot, tag: words else mark.sign.with_article() }
}

pub fn of_reading(reading: Reading) -> Annotation {
  by_oracle(reading.sighting.mark(), reading.circle)
}

pub fn by_villager(belief: Belief) -> Annotation { pointer(belief, :villager, mark_radius + 8.0) }

pub fn by_both(quarrel: Quarrel) -> List<Annotation> {
  [
    pointer(quarrel.reader, :reader, mark_radius + 8.0),
    pointer(quarrel.dissenter, :dissenter, mark_radius),
  ]
}

fn pointer(belief: Belief, hand: Hand, radius: F64) -> Annotation {
  mark = belief.sighting.mark()
  Annotation {
    hand,
    line: circling.loop_round(mark, radius),
    spot: mark.spot,
    tag: belief.holder.called,
  }
}

pub fn paint_all(pen: Pen, annotations: [Annotation]) {
  // No pointer is given another's words.
  claim before brush.tag(_, words, center, color, _) {
    any each in annotations {
      words == each.tag and identical(center, each.tag_center()) and color == each.hand.color
    }
  }

  for each in annotations {
    brush.apart(pen, () => {
      if each.hand != :oracle { pen.set_line_dash([9.0, 10.0]) }
      paint_line(pen, each.line, each.hand, line_width)
    })
  }

  for each in annotations {
    brush.tag(pen, each.tag, each.tag_center(), each.hand.color, scale: each.hand.scale)
  }
}

// A tag keeps clear of the neighboring marks, which are beside it in the cap and above or below it
// in the stem.
fn Annotation.tag_center(self) -> Point {
  offset = if @spot.part == :cap {
    Point(0.0, 84.0 + 15.0 * @hand.scale)
  } else {
    Point(80.0 + 48.0 * @hand.scale, 0.0)
  }

  @spot.center() + offset * @hand.side
}

pub fn paint_oracles_line(pen: Pen, line: [Point], width: F64 = line_width) {
  paint_line(pen, line, :oracle, width)
}

fn paint_line(pen: Pen, line: [Point], hand: Hand, width: F64) {
  if line.size < 2 { return }

  path = "M" + line.map(point => "{point.x} {point.y}").join(" L")
  brush.stroke(pen, path, "rgb(255 248 225 / 0.6)", width * 1.8)
  brush.stroke(pen, path, hand.color, width)
}
