// A villager has caught the oracle out, and wants an answer.
import ../game
import ../rules/visit { Challenge }
import ../wording/at_visit
import ../wording/phrases
import ./answers { Answers, Retort }
import ./speech { Speech }

pub view Dispute(challenge: Challenge) {
  <div class="objection">
    <Speech villager={challenge.objection.holder} mood={:stern} is_lead={true}>
      <p class="eyebrow">"{challenge.objection.holder.called} objects"</p>
      <p>"“{at_visit.objection(challenge)}”"</p>
    </Speech>
  </div>
  <Answers>
    for i, condition in challenge.excuses() key i {
      <Retort
        tactic="Make an exception"
        words="Ah, but not {phrases.when(condition)}."
        on.press={game.play(:answer(:excuse(condition)))}
      />
    }
    <Retort
      tactic="Overrule yourself"
      words="The sign has changed its meaning."
      on.press={game.play(:answer(:overrule))}
    />
    <Retort
      tactic="Take it back"
      words="Well remembered. I was testing you."
      on.press={game.play(:answer(:concede))}
    />
  </Answers>
}
