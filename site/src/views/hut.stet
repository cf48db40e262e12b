// A visit to the oracle's hut.
import ../rules/visit { Visit }
import ./board { Board }
import ./motion
import ./stage { Onward, Stage }

pub view Hut(visit: Visit) {
  var bloom = 0.0

  action cut() {
    skip if running

    if @bloom == 0.0 { await motion.animate(2200ms, share => @bloom = share) }
  }

  <Stage>
    view picture() { <Board stain={visit.stain} bloom={@bloom}/> }
    view opening() { <p>{visit.trouble.plea}</p> }
    if cut.running {
      <p class="aside">"The blue is coming up…"</p>
    } else if @bloom == 0.0 {
      <Onward label="Slice the mushroom" on.press={cut()}/>
    }
  </Stage>
}
