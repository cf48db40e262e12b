// Calls `show` on each frame with a share that rises to 1, or skips to the end for someone who
// has asked for less motion.
pub fn animate(time: Duration, show: fn(F64)) {
  if Window.matches_media("(prefers-reduced-motion: reduce)") { return show(1.0) }

  start = await Window.next_frame()
  loop {
    share = min((await Window.next_frame() - start) / F64(time.ms()), 1.0)
    show(share)
    if share == 1.0 { return }
  }
}
