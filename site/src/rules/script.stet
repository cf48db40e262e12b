// All that has to be saved of a tale. The rest is played out again, so no saved text can put a tale
// in a state that its rules forbid.
import json { Json }
import ./tale { Move, Tale }

pub data Script { seed: Int, moves: List<Move> = [] }
pub Script is Json

// A move that doesn't fit is skipped.
pub fn Script.perform(self) -> Tale {
  var performed = Tale(@seed)
  for move in @moves { _ = performed.play(move) }

  performed
}
