// All that has to be saved of a tale. The rest is played out again, so no saved text can put a tale
// in a state that its rules forbid.
import json { Json }
import ./edition { Edition }
import ./meaning { Meaning }
import ./reading { Reading }
import ./sign { Sign }
import ./tale { Move, Tale }
import ./visit { Pronouncement }

// The first edition's saves don't name it, which is all that the default is for. So whenever you
// make a script, give its edition.
pub data Script { seed: Int, moves: List<Move> = [], edition: Edition = :first }
pub Script is Json

// The script as it would be if the oracle had always said `mended` in place of `slip`.
pub fn Script.respelled(self, slip: Meaning, mended: Meaning) -> Script {
  claim result.seed == @seed and result.edition == @edition and result.moves.size == @moves.size
  claim if mended != slip { not result.pronounces(slip) }

  // Nothing else changes.
  claim every i, move in @moves {
    match move {
      :pronounce(said) if said.meaning == slip =>
        identical(result.moves[i], Move.pronounce(Pronouncement { ..said, meaning: mended }))
      :judge(:pronounce(own)) if own == slip => result.moves[i] == :judge(:pronounce(mended))
      else => identical(result.moves[i], move)
    }
  }

  moves =
    @moves.map(move => if meaning_in(move) == slip { saying(move, mended) } else { copy move })
  Script { ..self, moves }
}

// Villagers and the handbook have all their words from the record, and the slip is gone from that.
pub proof fn slip_is_gone(script: Script, slip: Meaning, mended: Meaning) {
  require mended != slip
  claim if script.respelled(slip, mended).perform() returns corrected {
    every reading in corrected.lore.readings { reading.meaning != slip }
  }
}

// Whether this is still an earlier script's tale, and differs only by more moves and by
// corrections. Each comes with all that's been said in it, which would be slow to play out again.
pub fn Script.is_same_tale_as(
  self,
  earlier: Script,
  said: [Reading],
  said_earlier: [Reading],
) -> Bool {
  if @seed != earlier.seed or @edition != earlier.edition { return false }
  if @moves.size < earlier.moves.size { return false }

  // A correction changes nothing in a move but its words.
  if @moves[..earlier.moves.size].map(wordless) != earlier.moves.map(wordless) { return false }

  // Nor does it turn a repetition into a contradiction, or back. The weeks could then part ways.
  for i in 0..min(said.size, said_earlier.size) {
    for j in 0..i {
      if said[i].sign() != said[j].sign() { continue }
      is_repeated = said[i].meaning == said[j].meaning
      if is_repeated != (said_earlier[i].meaning == said_earlier[j].meaning) { return false }
    }
  }

  true
}

fn wordless(move: Move) -> Move {
  said = meaning_in(move) else return move
  saying(move, Meaning { ..said, words: "" })
}

fn meaning_in(move: Move) -> Meaning? {
  match move {
    :pronounce(said) => said.meaning
    :judge(:pronounce(own)) => own
    else => none
  }
}

fn saying(move: Move, meaning: Meaning) -> Move {
  match move {
    :pronounce(said) => :pronounce(Pronouncement { ..said, meaning })
    :judge(:pronounce(_)) => :judge(:pronounce(meaning))
    else => move
  }
}

// A move that doesn't fit is skipped.
pub fn Script.perform(self) -> Tale {
  // Over a whole tale, every meaning on record is one that the player pronounced.
  claim every reading in result.lore.readings { @pronounces(reading.meaning) }
  claim result.lore.edition == @edition

  var performed = Tale(@seed, @edition)
  for move in @moves {
    invariant every sign: Sign {
      every meaning: Meaning {
        if performed.has_said(sign, meaning) { @pronounces(meaning) }
      }
    }

    _ = performed.play(move)
  }

  performed
}

spec fn Script.pronounces(self, meaning: Meaning) -> Bool {
  any move in @moves {
    (move is :pronounce(said) and said.meaning == meaning)
      or (move is :judge(:pronounce(own)) and own == meaning)
  }
}
