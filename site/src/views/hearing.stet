// Two neighbors have brought their quarrel to the oracle's hut.
import ../game
import ../paint/annotation { Annotation }
import ../paint/portrait { Mood }
import ../rules/quarrel { Judgment, Quarrel, Side, Verdict }
import ../rules/tale { Scene }
import ../wording/at_hearing { Standing }
import ../wording/phrases
import ./answers { Answers, Retort }
import ./board { Board }
import ./meaning_form { MeaningForm }
import ./speech { Portrait, Remark, Speech }
import ./stage { Onward, Stage }

pub view Hearing(quarrel: Quarrel, scene: Scene) {
  <Stage>
    view picture() {
      <Board stain={quarrel.sighting().stain} annotations={annotations_of(scene)}/>
    }
    view opening() {
      <div class="parties">
        <Portrait villager={quarrel.reader.holder} mood={:stern}/>
        <Portrait villager={quarrel.dissenter.holder} mood={:stern}/>
        <div>
          <h2>{phrases.parties(quarrel)}</h2>
          <p class="aside setting">"have brought the mushroom to your hut, and want a ruling"</p>
        </div>
      </div>
    }
    if scene is :judged(judgment) {
      <Parting judgment={judgment}/>
    } else {
      <Remark
        villager={quarrel.reader.holder}
        mood={:stern}
        words={at_hearing.reader_says(quarrel.reader)}
      />
      <Remark
        villager={quarrel.dissenter.holder}
        mood={:stern}
        words={at_hearing.dissenter_says(quarrel.dissenter)}
      />
      <Deliberation quarrel={quarrel}/>
    }
  </Stage>
}

view Deliberation(quarrel: Quarrel) {
  var is_giving_own = false

  if @is_giving_own {
    <div class="own" role="group" aria-label="Your own meaning" tabindex="-1" autofocus>
      <MeaningForm
        sign={quarrel.sighting().sign()}
        past={game.current.lore.readings}
        on.pronounce={judge(:pronounce(value))}
      />
      <button class="choice" on.click={@is_giving_own = false}>"Choose another answer"</button>
    </div>
  } else {
    <Verdicts quarrel={quarrel} on.give_own={@is_giving_own = true}/>
  }
}

view Verdicts(quarrel: Quarrel, on.give_own) {
  <Answers>
    for side in Side.all {
      party = quarrel.party(side)
      <Retort
        tactic="Uphold {party.holder.called}"
        words="It means {phrases.in_full(party.source)}."
        on.press={judge(:uphold(side))}
      />
    }
    for side in Side.all {
      party = quarrel.party(side)
      for i, condition in quarrel.distinctions(side) key i {
        <Retort
          tactic="Draw a distinction for {party.holder.called}"
          words="It means {phrases.quoted(party.source.meaning)} {phrases.when(condition)}."
          on.press={judge(:distinguish(side, condition))}
        />
      }
    }
    <Retort
      tactic="Give your own meaning"
      words="Let me see that mushroom."
      on.press={on.give_own()}
    />
    <Retort
      tactic="Send them away"
      words="Settle it between yourselves."
      on.press={judge(:send_away)}
    />
  </Answers>
}

view Parting(judgment: Judgment) {
  <p class="declaration">{at_hearing.declaration(judgment)}</p>
  for side in Side.all {
    villager = judgment.quarrel.party(side).holder
    standing = at_hearing.standing(judgment, side)
    <Speech villager={villager} mood={mood_of(standing)}>
      <p class="reaction">
        <strong>"{villager.called}:"</strong> " “{at_hearing.reaction(standing, side)}”"
      </p>
    </Speech>
  }
  if judgment.verdict != :send_away {
    <p class="aside">"Both will go by your ruling. The rest of the village has yet to hear."</p>
  }
  <Onward label="Go on" on.press={game.play(:go_on)}/>
}

table mood_of(standing: Standing) -> Mood {
  :vindicated => :glad
  :excepted   => :puzzled
  :refuted    => :glum
  :unheard    => :stern
}

// The two point at the mark until the oracle answers. A ruling has the oracle's own circle.
fn annotations_of(scene: Scene) -> List<Annotation> {
  match scene {
    :hearing(quarrel) => annotation.by_both(quarrel)
    :judged(judgment) => {
      ruling = judgment.ruling() else return []
      [annotation.of_reading(ruling)]
    }
    else => []
  }
}

fn judge(verdict: Verdict) { game.play(:judge(verdict)) }
