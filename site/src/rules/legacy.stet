// What the week adds up to.
import ./handbook
import ./quarrel { Verdict }
import ./reading { Reading }
import ./tale { Tale }

pub table School | title: Str                            | creed: Str {
  plain          | "The Plain Rule"                      | "Each sign means one thing, and the oracle never once wavered. Its followers are very sure, and sometimes right."
  whispered      | "The Whispered Doctrine"              | "The oracle told different people different things, and was never caught. Its followers do not discuss it at dinner."
  subtle         | "The School of Fine Distinctions"     | "Every sign means just what it means, except when it doesn’t. The full training takes eleven years."
  reformed       | "The Perpetual Reformation"           | "The truth is eternal, and is whatever the oracle said most recently. Its followers write in pencil."
  humble         | "The Order of the Deliberate Mistake" | "The oracle erred only to test the faithful. To this day, it is good manners to interrupt."
}

// The school is named for the oracle's favorite way out of a contradiction.
fn school_of(readings: [Reading], verdicts: [Verdict]) -> School {
  // A hearing counts by its answer, since upholding an exception makes no new one.
  at_visits = readings.filter(reading => not reading.is_from_hearing)
  excused = excuses_in(at_visits) + verdicts.count(verdict => verdict is :distinguish(_, _))
  overruled = at_visits.count(reading => reading.stance == :overruling)
    + verdicts.count(verdict => verdict is :uphold(_) | :pronounce(_))
  withdrawn = at_visits.count(reading => reading.stance == :withdrawn)
  if excused + overruled + withdrawn == 0 {
    return if handbook.contradictions(handbook.compile(readings)) == 0 {
      :plain
    } else {
      :whispered
    }
  }

  if excused >= max(overruled, withdrawn) { return :subtle }
  if overruled >= withdrawn { :reformed } else { :humble }
}

// An exception that follows a taking back is the objector's, and no new excuse.
fn excuses_in(readings: [Reading]) -> Int {
  var excuses = 0
  for id, reading in readings {
    is_conceded = readings.get(id - 1)?.stance == :withdrawn
    if reading.stance is :exception(_) and not is_conceded { excuses += 1 }
  }

  excuses
}

pub data Legacy {
  school: School,
  fortunes_told: Int,
  contradictions: Int,
  decided_alone: Int,
  happy_endings: Int,
}

pub fn of(tale: Tale) -> Legacy {
  Legacy {
    school: school_of(tale.lore.readings, tale.quarrels.filter_map(past => copy past.verdict)),
    fortunes_told: tale.decisions.count(decision => not decision.was_alone),
    contradictions: handbook.contradictions(handbook.compile(tale.lore.readings)),
    decided_alone: tale.decisions.count(decision => decision.was_alone),
    happy_endings: tale.decisions.count(decision => decision.outcome.luck == :well),
  }
}
