// Works out which mark the player meant by a line that they drew.
import math { tau }
import ./point { Point, polar }
import ./stain { Mark, Stain, mark_radius }

// A mark of the stain, and the line to show round it.
pub data Circled { index: Int, line: List<Point> }

pub type Catch = one(Circled) | nothing | several

// A loop catches the marks whose centers it goes round. A tap or a scribble that stays on one mark
// catches that one.
pub fn judge(stain: Stain, line: [Point]) -> Catch {
  match stain.marks.count(mark => encloses(line, mark.spot.center())) {
    0 => {
      index = stain.marks.find_where(mark => stays_on(line, mark)) else return :nothing
      :one(neatly(stain, index))
    }
    1 => {
      index = stain.marks.find_where(mark => encloses(line, mark.spot.center()))
        else panic("it was counted")
      :one(Circled { index, line })
    }
    else => :several
  }
}

pub fn neatly(stain: Stain, index: Int) -> Circled {
  Circled { index, line: loop_round(stain.marks[index], mark_radius) }
}

// A loop that overshoots a little, as one drawn by hand does.
pub fn loop_round(mark: Mark, radius: F64) -> List<Point> {
  List.filled_by(45, step => {
    turns = F64(step) / 40.0
    mark.spot.center() + polar(tau * turns - 2.4, radius - 8.0 + 8.0 * turns)
  })
}

fn stays_on(line: [Point], mark: Mark) -> Bool {
  not line.is_empty() and line.all(point => point.distance_to(mark.spot.center()) < mark_radius)
}

// The line needn't quite close. It counts turns, so going round twice still encloses.
fn encloses(line: [Point], center: Point) -> Bool {
  var swept = 0.0
  for i in 1..line.size {
    (from, to) = (line[i - 1] - center, line[i] - center)
    swept += (from.x * to.y - from.y * to.x).atan2(from.dot(to))
  }

  swept.abs() > 0.7 * tau
}
