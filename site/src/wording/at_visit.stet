// What's said at a visit to the hut, in the order that it comes.
import ../rules/edition { latest_edition }
import ../rules/handbook
import ../rules/lore { Belief }
import ../rules/reading { Reading }
import ../rules/sign { Sign }
import ../rules/tale { Aftermath }
import ../rules/visit { Challenge }
import ./phrases { listed, names, quoted, sign_means, so_one_must, thats_a_sign }

pub fn remark(belief: Belief) -> Text { "{thats_a_sign(belief, "you")}." }

// Reminds the oracle of all that they've said about a sign. It goes by the latest edition even in
// an old tale, since that's how the words that they're about to type are compared.
pub fn precedent(sign: Sign, past: [Reading]) -> Text {
  meanings = handbook.meanings_in(past.filter(reading => reading.sign() == sign))
  if meanings.is_empty() {
    return "You have never said what {sign.with_article()} means."
  }

  items = meanings.map(meaning => {
    needs_counsel = meanings.any(other => other.differs_only_in_counsel(meaning, latest_edition))
    if needs_counsel { "{quoted(meaning)} ({meaning.counsel.advice})" } else { quoted(meaning) }
  })

  "So far you have said that {sign.with_article()} means {listed(items)}."
}

// An objector scoffs at the oracle's counsel, or at their words if that's all that differs.
pub fn objection(challenge: Challenge) -> Text {
  (spoken, belief) = (challenge.spoken.meaning, challenge.objection)
  known = belief.source.meaning
  retort = thats_a_sign(belief, "you", opening: "But that’s")
  if spoken.counsel == known.counsel { return "{quoted(spoken)}? {retort}." }
  "Be {spoken.counsel.name}? {retort}{so_one_must(known)}."
}

pub fn declaration(reading: Reading) -> Text {
  "You declare that {sign_means(reading)}, and that {reading.client.called} must {reading.meaning.counsel.advice}."
}

// How the room takes a reading.
pub fn reception(after: Aftermath, past: [Reading]) -> Text {
  meanings = handbook.meanings_in(past.filter(reading => reading.sign() == after.reading.sign()))
  audience = names(after.visit.audience())
  match after.answer {
    some(:excuse(_)) =>
      "So the art is subtler than anyone knew. {audience} will remember the exception."
    some(:overrule) =>
      "{audience} will go by the new meaning. The rest of the village has yet to hear."
    some(:concede) => "Your slip is forgiven, and carefully written down."
    none if meanings.size > 1 => "You have said otherwise before, but nobody here calls you on it."
    none => "{audience} will remember that."
  }
}
