// The canvas on which a mushroom is sliced, and on which the player draws.
import browser
import ../paint/annotation { Annotation }
import ../paint/brush { Pen }
import ../paint/slice { Slice }
import ../rules/point { Point }
import ../rules/stain { Stain, board_size }
import ../rules/villager { Villager }
import ./easel { easel }

// What the pointer does on the board.
pub type Tool = hands_off | knife | pencil

// A line that's being drawn, and the pointer that's drawing it.
type Stroke { pointer: Int, line: List<Point> }

// `bloom` runs from 0, when the mushroom is whole, to 1, when its stain has fully come up.
pub view Board(
  stain: Stain,
  annotations: List<Annotation>,
  bloom: F64 = 1.0,
  tool: Tool = :hands_off,
  host: Villager? = none,
  on.stroke: List<Point>,
) {
  var stroke: Stroke? = none

  live board = easel<Slice>((bloom, annotations, @stroke), on.paint: paint(value.0, value.1))

  fn paint(pen: Pen, slice: Slice) {
    slice.paint(pen, bloom)
    annotation.paint_all(pen, annotations)
    if tool == :pencil and @stroke is some(stroke) {
      annotation.paint_oracles_line(pen, stroke.line)
    }
  }

  fn press(event: PointerEvent) {
    if tool == :hands_off or event.button != 0 { return }
    if @stroke is some(stroke) and stroke.pointer != event.id { return }
    @stroke = Stroke { pointer: event.id, line: [place_of(event)] }
  }

  fn drag(event: PointerEvent) {
    if edit @stroke is some(stroke) and stroke.pointer == event.id {
      stroke.extend_to(place_of(event))
    }
  }

  fn release(event: PointerEvent) {
    if @stroke?.pointer == event.id and @stroke.take() is some(done) { on.stroke(done.line) }
  }

  <canvas
    id="board"
    class="tool-{tool.name}"
    role="img"
    aria-label={if bloom < 1.0 { "A mushroom on a cutting board" } else { describe(stain) }}
    on.mount={await @board.hold(element, board_size, () => Slice(stain, host))}
    on.pointerdown={press(event)}
    on.pointermove={drag(event)}
    on.pointerup={release(event)}
    on.pointercancel={if @stroke?.pointer == event.id { @stroke = none }}
  ></canvas>
}

// Tiny moves are left out, since the line is kept for the handbook.
fn Stroke.extend_to(edit self, place: Point) {
  if @line.last() is some(last) and last.distance_to(place) >= 6.0 { @line.push(place) }
}

fn place_of(event: PointerEvent) -> Point {
  scale = board_size / event.width
  Point((event.x * scale).round(), (event.y * scale).round())
}

fn describe(stain: Stain) -> Text {
  marks = stain.marks.map(mark => "{mark.sign.with_article()} {mark.spot.whereabouts}")
  "A sliced mushroom, stained with {marks.join(", ")}"
}
