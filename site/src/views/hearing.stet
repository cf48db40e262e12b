// Two neighbors have brought their quarrel to the oracle's hut.
import ../game
import ../paint/annotation
import ../rules/quarrel { Judgment, Quarrel, Verdict }
import ../rules/tale { Scene }
import ../wording
import ./board { Board }
import ./dispute { Answers, Retort }
import ./speech { Portrait, Remark }
import ./stage { Onward, Stage }

pub view Hearing(quarrel: Quarrel, scene: Scene) {
  <Stage>
    view picture() {
      <Board
        stain={quarrel.sighting().stain}
        annotations={
          if scene is :hearing(_) { annotation.by_both(quarrel) } else { [] }
        }
      />
    }
    view opening() {
      <div class="parties">
        <Portrait villager={quarrel.reader.holder} mood={:stern}/>
        <Portrait villager={quarrel.dissenter.holder} mood={:stern}/>
        <div>
          <h2>{wording.parties(quarrel)}</h2>
          <p class="aside setting">"have brought the mushroom to your hut, and want a ruling"</p>
        </div>
      </div>
    }
    if scene is :judged(judgment) {
      <Parting judgment={judgment}/>
    } else {
      <Remark
        villager={quarrel.reader.holder}
        mood={:stern}
        words={wording.testimony(quarrel.reader)}
      />
      <Remark
        villager={quarrel.dissenter.holder}
        mood={:stern}
        words={wording.rebuttal(quarrel.dissenter)}
      />
      <Verdicts/>
    }
  </Stage>
}

view Verdicts() {
  <Answers>
    <Retort
      tactic="Send them away"
      words="The oracle is not at home."
      on.press={judge(:send_away)}
    />
  </Answers>
}

view Parting(judgment: Judgment) {
  <p class="declaration">{wording.decree(judgment)}</p>
  <Onward label="Go on" on.press={game.play(:go_on)}/>
}

fn judge(verdict: Verdict) { game.play(:judge(verdict)) }
