// A dissent at home, and what the oracle can make of it at a hearing.
import json { Json }
import ./lore { Belief }
import ./reading { Day }
import ./stain { Sighting }

// Two villagers who read one mark in two ways.
pub data Quarrel { day: Day, reader: Belief, dissenter: Belief }

pub fn Quarrel.sighting(self) -> read Sighting { @reader.sighting }

// The oracle's answer at a hearing.
pub type Verdict = | send_away
pub Verdict is Json

pub data Judgment { quarrel: Quarrel, verdict: Verdict }
