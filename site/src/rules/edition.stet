// A save is only a list of moves, so a tale has to keep to the rules that it was begun under.
import json { Json }

pub type Edition = first | second | third
pub Edition is Json

pub const latest_edition = Edition.third

// Every way in which the editions differ. Code asks for one of these by name. Claims spell their
// editions out instead, so that a slip here can't change them too.
pub table Revision    | since: Edition {
  // When the oracle gives way to an exception, the reading that follows keeps its condition.
  conceded_conditions | :second
  // A repeated ruling is news again to someone who knows of a different one in between.
  retold_rulings      | :second
  // In gossip and dissent, the stops and quotes round a phrase don't set it apart.
  unheard_stops       | :second
  // A dissent at home is a quarrel, which is brought to the hut and listed in the handbook.
  hearings            | :third
}

pub fn Edition.has(self, revision: Revision) -> Bool { Int(self) >= Int(revision.since) }
