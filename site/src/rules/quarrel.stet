// A dissent at home, and what the oracle can make of it at a hearing.
import json { Json }
import ./circling
import ./lore { Belief }
import ./meaning { Meaning }
import ./reading { Condition, Day, Reading, Stance }
import ./stain { Sighting }
import ./villager { Villager }

// Two villagers who read one mark in two ways.
pub data Quarrel { day: Day, reader: Belief, dissenter: Belief }

pub fn Quarrel.sighting(self) -> read Sighting { @reader.sighting }

pub spec fn Quarrel.is_between(self, villager: Villager) -> Bool {
  villager == @reader.holder or villager == @dissenter.holder
}

pub type Side = reader | dissenter
pub Side is Json

pub fn Quarrel.party(self, side: Side) -> read Belief {
  if side == :reader { @reader } else { @dissenter }
}

// A distinction is true of this mark, and false of the one that the other's reading was of.
pub spec fn Quarrel.is_distinction(self, side: Side, condition: Condition) -> Bool {
  condition.holds_for(@reader.sighting) and match side {
    :reader => not condition.holds_for(@dissenter.source.sighting)
    :dissenter => not condition.holds_for(@reader.source.sighting)
  }
}

// The conditions under which this side could be right, without the other's reading being wrong.
pub fn Quarrel.distinctions(self, side: Side) -> List<Condition> {
  claim every condition: Condition { result.has(condition) == @is_distinction(side, condition) }

  other = if side == :reader { @dissenter } else { @reader }
  reading.differences(@sighting(), other.source.sighting)
}

// The oracle's answer at a hearing.
pub type Verdict =
  | uphold(Side)
  | distinguish(side: Side, condition: Condition)
  | pronounce(Meaning)
  | send_away

pub Verdict is Json

pub fn Quarrel.admits(self, verdict: Verdict) -> Bool {
  if verdict is :distinguish(side, condition) { @distinctions(side).has(condition) } else { true }
}

pub data Judgment { quarrel: Quarrel, verdict: Verdict }

// A quarrel that's over. It has no verdict if it was never brought to the oracle.
pub data PastQuarrel { quarrel: Quarrel, verdict: Verdict? }

// Whether a reading is written down as ruled between these two, on this day and of this very mark.
pub spec fn Quarrel.is_occasion_of(self, ruling: Reading) -> Bool {
  ruling.is_from_hearing
    and ruling.day == @day
    and ruling.client == @reader.holder
    and ruling.companion == @dissenter.holder
    and identical(ruling.sighting, @reader.sighting)
}

// Whether `added` is just what an answer puts on record.
pub spec fn Quarrel.is_settled_as(self, verdict: Verdict, added: [Reading]) -> Bool {
  if verdict is :send_away { return added.size == 0 }

  added.size == 1 and match verdict {
    :uphold(:reader) => upholds(added[0], @reader.source)
    :uphold(:dissenter) => upholds(added[0], @dissenter.source)
    :distinguish(side, condition) => added[0].stance == :exception(condition)
      and added[0].meaning
        == if side == :reader { @reader.source.meaning } else { @dissenter.source.meaning }
    :pronounce(meaning) => added[0].meaning == meaning and added[0].stance == :overruling
    :send_away => false
  }
}

spec fn upholds(ruling: Reading, cited: Reading) -> Bool {
  ruling.meaning == cited.meaning and match cited.stance {
    :exception(condition) => ruling.stance == :exception(condition)
    else => ruling.stance == :overruling
  }
}

// The reading that goes on record. It's none if the two are sent away.
pub fn Judgment.ruling(self) -> Reading? {
  match @verdict {
    :uphold(side) => {
      cited = @quarrel.party(side).source
      @quarrel.ruled(
        cited.meaning,
        if cited.stance is :exception(_) { cited.stance } else { :overruling },
      )
    }
    :distinguish(side, condition) =>
      @quarrel.ruled(@quarrel.party(side).source.meaning, :exception(condition))
    :pronounce(meaning) => @quarrel.ruled(meaning, :overruling)
    :send_away => none
  }
}

fn Quarrel.ruled(self, meaning: Meaning, stance: Stance) -> Reading {
  Reading {
    day: @day,
    client: @reader.holder,
    companion: @dissenter.holder,
    sighting: @sighting(),
    circle: circling.neatly(@sighting().stain, @sighting().index).line,
    meaning,
    stance,
    is_from_hearing: true,
  }
}
