// A visit to the oracle's hut.
import ../rules/visit { Visit }
import ./board { Board }
import ./motion
import ./speech { Plea }
import ./stage { Onward, Stage }

fn setting(visit: Visit) -> Text {
  companion = visit.companion else return "has come to your hut alone"
  "has come with {companion.called}, who is listening"
}

pub view Hut(visit: Visit) {
  var bloom = 0.0

  action cut() {
    skip if running

    if @bloom == 0.0 { await motion.animate(2200ms, share => @bloom = share) }
  }

  <Stage>
    view picture() { <Board stain={visit.stain} bloom={@bloom}/> }
    view opening() {
      <Plea villager={visit.trouble.villager} setting={setting(visit)} words={visit.trouble.plea}/>
    }
    if cut.running {
      <p class="aside">"The blue is coming up…"</p>
    } else if @bloom == 0.0 {
      <Onward label="Slice the mushroom" on.press={cut()}/>
    }
  </Stage>
}
