// A villager has caught the oracle out, and wants an answer.
import ../game
import ../rules/visit { Answer, Challenge }
import ../wording
import ./speech { Speech }

pub view Dispute(challenge: Challenge) {
  <div class="objection">
    <Speech villager={challenge.objection.holder} mood={:stern} is_lead={true}>
      <p class="eyebrow">"{challenge.objection.holder.called} objects"</p>
      <p>"“{wording.objection(challenge)}”"</p>
    </Speech>
  </div>
  <div class="answers" role="group" aria-label="Your answer">
    for i, condition in challenge.excuses() key i {
      <Retort
        answer={:excuse(condition)}
        tactic="Make an exception"
        words="Ah, but not {wording.when(condition)}."
      />
    }
    <Retort
      answer={:overrule}
      tactic="Overrule yourself"
      words="The sign has changed its meaning."
    />
    <Retort answer={:concede} tactic="Take it back" words="Well remembered. I was testing you."/>
  </div>
}

view Retort(answer: Answer, tactic: Str, words: Str) {
  <button class="choice" on.click={game.play(:answer(answer))}>
    <span class="eyebrow">{tactic}</span>
    <span>"“{words}”"</span>
  </button>
}
