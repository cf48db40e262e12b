// The tale that's being played, which is saved after each move.
import storage
import ./rules/script { Script }
import ./rules/tale { Move }

live saved = storage.slot("mushroom-oracle", Script { seed: 0 }, on.outside_change: catch_up())

var so_far = @saved.found else fresh_script()
pub var current = @so_far.perform()

// How often the tale has been swapped for a different one, which may be on the same turn.
var swaps = 0

// It changes whenever there's a new mushroom or a new evening to show.
pub live turn_key = (@swaps, @current.turn)

fn fresh_script() -> Script { Script { seed: Random.below(1_000_000_000) } }

// A move that doesn't fit the scene is ignored.
pub fn play(move: Move) {
  if not @current.play(move) { return }
  @so_far.moves.push(move)
  @saved.set(@so_far)
}

pub fn start_over() {
  take_up(fresh_script())
  @saved.set(@so_far)
}

// Another tab has made a move.
fn catch_up() {
  if @saved.found is some(found) { take_up(found) }
}

fn take_up(script: Script) {
  if not script.continues(@so_far) { @swaps += 1 }
  @so_far = script
  @current = script.perform()
}
