// The scenes in which a villager holds the knife, and the oracle can only watch.
import ../game
import ../paint/annotation
import ../rules/lore { Belief }
import ../rules/meaning { Counsel }
import ../rules/tale { HomeReading }
import ../wording/at_home
import ./board { Board }
import ./consequence { Consequence }
import ./slicing { OnceSliced, slicing }
import ./speech { Plea, Remark }
import ./stage { Onward, Stage }

pub view Home(home: HomeReading) {
  <Watching
    belief={home.belief}
    setting="has stayed at home, and picked a mushroom"
    plea={home.plea}
    cue="Watch through the window"
  >
    <Remark villager={home.belief.holder} mood={:eager} words={at_home.reader_says(home.belief)}/>
    if home.dissent is some(dissent) {
      <Remark
        villager={dissent.holder}
        mood={:stern}
        words={at_home.dissenter_says(dissent, home.belief, game.current.lore.edition)}
      />
    }
    <Consequence villager={home.belief.holder} outcome={home.outcome}/>
    <Onward label="Go on" on.press={game.play(:go_on)}/>
  </Watching>
}

table oracles_fate(counsel: Counsel) -> Str {
  :bold     => "You tell her that you made it all up. She nods kindly, and says that the mushrooms had to start with somebody."
  :wary     => "You know perfectly well that you made that up. That night, all the same, you bolt the door."
  :generous => "You give her your knife, your stool and the key to the hut. It is only afterward that you remember making it up."
  :patient  => "You had meant to slip away tonight, before they found you out. You put the kettle on instead, and stay for forty years."
}

pub view Farewell(belief: Belief) {
  <Watching
    belief={belief}
    setting="is the only one to knock all day"
    plea="Nobody needs you any more, and you don’t know what to do. That’s a trouble, that is. Sit down, oracle. I’ve brought my own cloth."
    cue="Let her read for you"
  >
    <Remark villager={belief.holder} mood={:glad} words={at_home.farewell(belief)}/>
    <p class="declaration">{oracles_fate(belief.source.meaning.counsel)}</p>
    <p>
      "She leaves a parcel on the table. The village has written down everything that you ever said."
    </p>
    <Onward label="Unwrap it" on.press={game.play(:go_on)}/>
  </Watching>
}

// The children appear once the stain has come up.
view Watching(belief: Belief, setting: Str, plea: Str, cue: Str, children: view()) {
  live mushroom = slicing()

  <Stage>
    view picture() {
      <Board
        stain={belief.sighting.stain}
        annotations={if @mushroom.bloom == 1.0 { [annotation.by_villager(belief)] } else { [] }}
        bloom={@mushroom.bloom}
        host={belief.holder}
      />
    }
    view opening() {
      <Plea villager={belief.holder} setting={setting} words={plea}/>
    }
    <OnceSliced mushroom={@mushroom} cue={cue}>children()</OnceSliced>
  </Stage>
}
