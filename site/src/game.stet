// The tale that's being played, which is saved after each move.
import storage
import ./rules/correction
import ./rules/edition { latest_edition }
import ./rules/meaning { Meaning }
import ./rules/script { Script }
import ./rules/tale { Move }

const save_key = "mushroom-oracle"

// A slot has to have a default, which is all that `change` sees of a save that can't be read. This
// page never saves this one, and it has no moves, so nothing is lost by saving over it.
const placeholder = Script { seed: 0, edition: :first }

live saved = storage.slot(save_key, placeholder, on.outside_change: catch_up())

var opened_on_unreadable_save = @saved.is_unreadable
var so_far = @saved.found else fresh_script()
pub var current = @so_far.perform()

// How often the tale has been swapped for a different one, which may be on the same turn.
pub var swaps = 0

// It changes whenever there's a new mushroom or a new evening to show.
pub live turn_key = (@swaps, @current.turn)

// Whether this tale stands in for a save that couldn't be read, and has yet to begin.
pub live is_stand_in = @opened_on_unreadable_save and @swaps == 0 and @so_far.moves.is_empty()

// Another tab had saved something that this one hadn't seen, so this one has joined it instead.
pub type FallenBehind {}

fn fresh_script() -> Script {
  Script { seed: Random.below(1_000_000_000), edition: latest_edition }
}

// A move that doesn't fit the scene is ignored.
pub fn play(move: Move) {
  if @current.play(move) { change_and_save(() => @so_far.moves.push(move)) }
}

// The tale is played again as if it had always been spelled so, which leads to the same scene.
pub fn correct(slip: Meaning, typed: Str) {
  mended = correction.mend(slip, typed, @current.spoken())
  corrected = @so_far.respelled(slip, mended)
  change_and_save(() => take_up(corrected))
  if @so_far != corrected { fail FallenBehind {} }
}

pub fn start_over() { change_and_save(() => take_up(fresh_script())) }

// If another tab has saved something that this one never saw, that's kept, and this tab joins it.
// But a tab that has unsaved moves keeps to its own tale, and the slot says that it can't be saved.
fn change_and_save(change_script: fn()) {
  seen = copy @so_far
  change_script()
  ours = copy @so_far

  // After a failed save, `change` would take storage that's been cleared for another tab's work.
  if Storage.get(:local, save_key) is none { return @saved.set(ours) }

  kept = @saved.change(newest => {
    if newest == seen or newest == placeholder { newest = copy ours }
    copy newest
  })

  if kept != ours { take_up(kept) }
}

// A tab that's frozen, or that Back returns to, isn't told of the saves that it missed.
task look_on_waking {
  loop {
    await Window.wait_for(["pageshow", "visibilitychange"])
    @saved.read_again()
  }
}

// Another tab has made a move.
fn catch_up() {
  if @saved.found is some(found) { take_up(found) }
}

// Plays a script from its start. If it's still the same tale, a half-made reading outlasts that.
fn take_up(script: Script) {
  tale = script.perform()
  if not script.is_same_tale_as(@so_far, tale.spoken(), @current.spoken()) { @swaps += 1 }
  @so_far = script
  @current = tale
}
