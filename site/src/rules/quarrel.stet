// A dissent at home, and what the oracle can make of it at a hearing.
import json { Json }
import ./circling
import ./lore { Belief }
import ./meaning { Meaning }
import ./reading { Condition, Day, Reading, Stance }
import ./stain { Sighting }

// Two villagers who read one mark in two ways.
pub data Quarrel { day: Day, reader: Belief, dissenter: Belief }

pub fn Quarrel.sighting(self) -> read Sighting { @reader.sighting }

pub type Side = reader | dissenter
pub Side is Json

pub fn Quarrel.party(self, side: Side) -> read Belief {
  if side == :reader { @reader } else { @dissenter }
}

// The conditions under which this side could be right, without the other's reading being wrong.
pub fn Quarrel.distinctions(self, side: Side) -> List<Condition> {
  other = if side == :reader { @dissenter } else { @reader }
  reading.differences(@sighting(), other.source.sighting)
}

// The oracle's answer at a hearing.
pub type Verdict =
  | uphold(Side)
  | distinguish(side: Side, condition: Condition)
  | pronounce(Meaning)
  | send_away

pub Verdict is Json

pub fn Quarrel.admits(self, verdict: Verdict) -> Bool {
  if verdict is :distinguish(side, condition) { @distinctions(side).has(condition) } else { true }
}

pub data Judgment { quarrel: Quarrel, verdict: Verdict }

// A quarrel that's over. It has no verdict if it was never brought to the oracle.
pub data PastQuarrel { quarrel: Quarrel, verdict: Verdict? }

// The reading that goes on record. It's none if the two are sent away.
pub fn Judgment.ruling(self) -> Reading? {
  match @verdict {
    :uphold(side) => {
      cited = @quarrel.party(side).source
      @quarrel.ruled(
        cited.meaning,
        if cited.stance is :exception(_) { cited.stance } else { :overruling },
      )
    }
    :distinguish(side, condition) =>
      @quarrel.ruled(@quarrel.party(side).source.meaning, :exception(condition))
    :pronounce(meaning) => @quarrel.ruled(meaning, :overruling)
    :send_away => none
  }
}

fn Quarrel.ruled(self, meaning: Meaning, stance: Stance) -> Reading {
  Reading {
    day: @day,
    client: @reader.holder,
    companion: @dissenter.holder,
    sighting: @sighting(),
    circle: circling.neatly(@sighting().stain, @sighting().index).line,
    meaning,
    stance,
    is_from_hearing: true,
  }
}
