// A dissent at home, and what the oracle can make of it at a hearing.
import json { Json }
import ./circling
import ./lore { Belief }
import ./meaning { Meaning }
import ./reading { Day, Reading, Stance }
import ./stain { Sighting }

// Two villagers who read one mark in two ways.
pub data Quarrel { day: Day, reader: Belief, dissenter: Belief }

pub fn Quarrel.sighting(self) -> read Sighting { @reader.sighting }

pub type Side = reader | dissenter
pub Side is Json

pub fn Quarrel.party(self, side: Side) -> read Belief {
  if side == :reader { @reader } else { @dissenter }
}

// The oracle's answer at a hearing.
pub type Verdict = uphold(Side) | send_away
pub Verdict is Json

pub data Judgment { quarrel: Quarrel, verdict: Verdict }

// A quarrel that's over. It has no verdict if it was never brought to the oracle.
pub data PastQuarrel { quarrel: Quarrel, verdict: Verdict? }

// The reading that goes on record. It's none if the two are sent away.
pub fn Judgment.ruling(self) -> Reading? {
  match @verdict {
    :uphold(side) => {
      cited = @quarrel.party(side).source
      @quarrel.ruled(
        cited.meaning,
        if cited.stance is :exception(_) { cited.stance } else { :overruling },
      )
    }
    :send_away => none
  }
}

fn Quarrel.ruled(self, meaning: Meaning, stance: Stance) -> Reading {
  Reading {
    day: @day,
    client: @reader.holder,
    companion: @dissenter.holder,
    sighting: @sighting(),
    circle: circling.neatly(@sighting().stain, @sighting().index).line,
    meaning,
    stance,
    is_from_hearing: true,
  }
}
