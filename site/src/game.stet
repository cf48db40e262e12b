// The tale that's being played, which is saved after each move.
import storage
import ./rules/correction { Refusal }
import ./rules/edition { latest_edition }
import ./rules/meaning { Meaning }
import ./rules/script { Script }
import ./rules/tale { Move }

const save_key = "mushroom-oracle"
const nothing_readable = Script { seed: 0, edition: :first }

live saved = storage.slot(save_key, nothing_readable, on.outside_change: catch_up())

var so_far = @saved.found else fresh_script()
pub var current = @so_far.perform()

// Whether this tale stands in for a save that couldn't be read, and has yet to begin.
pub var is_stand_in = @saved.is_unreadable

// How often the tale has been swapped for a different one, which may be on the same turn.
pub var swaps = 0

// It changes whenever there's a new mushroom or a new evening to show.
pub live turn_key = (@swaps, @current.turn)

fn fresh_script() -> Script {
  Script { seed: Random.below(1_000_000_000), edition: latest_edition }
}

// A move that doesn't fit the scene is ignored.
pub fn play(move: Move) {
  if not @current.play(move) { return }
  @is_stand_in = false
  before = copy @so_far
  @so_far.moves.push(move)
  save(replacing: before)
}

// The tale is played again as if it had always been spelled so, which leads to the same scene.
pub fn correct(slip: Meaning, typed: Str) {
  mended = correction.mend(slip, typed, @current.spoken())
  before = copy @so_far
  corrected = before.respelled(slip, mended)
  take_up(corrected)
  save(replacing: before)
  if @so_far != corrected { fail Refusal.fallen_behind }
}

pub fn start_over() {
  before = copy @so_far
  take_up(fresh_script())
  save(replacing: before)
}

// If another tab has saved something that this one never saw, that's kept, and this tab joins it.
// But a tab that has unsaved moves keeps to its own tale, and the slot says that it can't be saved.
fn save(replacing: Script) {
  // After a failed save, `change` would take storage that's been cleared for another tab's work.
  if Storage.get(:local, save_key) is none { return @saved.set(@so_far) }

  ours = copy @so_far
  kept = @saved.change(newest => {
    if newest == replacing or newest == nothing_readable { newest = copy ours }
    copy newest
  })

  if kept != ours { take_up(kept) }
}

// A tab that's frozen, or that Back returns to, isn't told of the saves that it missed.
task look_on_waking {
  loop {
    await Window.wait_for(["pageshow", "visibilitychange"])
    @saved.read_again()
  }
}

// Another tab has made a move.
fn catch_up() {
  if @saved.found is some(found) { take_up(found) }
}

// A correction doesn't make it a different tale, so a half-made reading outlasts one.
fn take_up(script: Script) {
  tale = script.perform()
  if not script.is_same_tale_as(@so_far, tale.spoken(), @current.spoken()) { @swaps += 1 }
  @so_far = script
  @current = tale
  @is_stand_in = false
}
