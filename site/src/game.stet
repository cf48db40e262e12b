// The tale that's being played.
import ./rules/tale { Move, Tale }

pub var current = Tale(Random.below(1_000_000_000))

// A move that comes too late, such as a second click, is ignored.
pub fn play(move: Move) { _ = @current.play(move) }
