import ./reading { Stance }
import ./samples { reading_for, sighting_of }

// The oracle says that a fork means rain, and then says `words` once in each of the stances.
fn school_after(words: Str, stances: [Stance]) -> School {
  fork = sighting_of(:fork)
  later = stances.map(stance => reading_for(:pip, fork, words, stance: stance))
  school_of([reading_for(:odo, fork, "rain")] + later, [])
}

test "the school follows from how contradictions were handled" {
  expect school_after("rain", [:plain]) == :plain
  expect school_after("sun", [:plain]) == :whispered
  expect school_after("sun", [:exception(:lies_in(:cap)), :withdrawn]) == :subtle
  expect school_after("sun", [:exception(:lies_in(:cap)), :overruling, :overruling]) == :reformed
  expect school_after("sun", [:overruling, :withdrawn, :withdrawn]) == :humble
}

test "giving way to an exception counts only as a taking back" {
  excuse = Stance.exception(:lies_in(:cap))
  (first, second) = each((excuse, Stance.plain), (Stance.plain, excuse), (excuse, excuse))
  expect school_after("sun", [excuse, :withdrawn, first, :withdrawn, second]) == :humble
  expect school_after("sun", [excuse, :withdrawn, first, :withdrawn, second, excuse]) == :subtle
}

// The week has one exception that was made at a visit, and no other answer to an objection.
test "a distinction counts as an exception, and an upholding as an overruling even with a condition" {
  stem = Verdict.distinguish(:dissenter, :lies_in(:stem))
  (verdicts, school) = each(
    ([Verdict.uphold(:reader), Verdict.uphold(:dissenter)], School.reformed),
    ([stem, Verdict.uphold(:dissenter)], School.subtle),
    ([Verdict.uphold(:reader), stem], School.subtle),
  )
  fork = sighting_of(:fork, part: :stem)
  excepted = reading_for(:pip, fork, "sun", stance: :exception(:lies_in(:stem)))
  readings = [reading_for(:odo, fork, "rain"), excepted] + verdicts.map(verdict => {
    stance = if verdict == :uphold(:reader) { Stance.overruling } else { excepted.stance }
    Reading { ..excepted, stance, is_from_hearing: true }
  })

  expect school_of(readings, verdicts) == school
}

test "the oracle's own meaning counts as an overruling, and sending them away as nothing" {
  fork = sighting_of(:fork)
  readings = [reading_for(:odo, fork, "rain"), reading_for(:wren, fork, "sun")]
  expect school_of(readings, [:send_away, :send_away]) == :whispered

  own = Reading { ..readings[1], stance: :overruling, is_from_hearing: true }
  expect school_of(readings + [own], [:send_away, :pronounce(own.meaning)]) == :reformed
}
