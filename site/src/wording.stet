// The sentences in which readings are spoken of.
import ./direction
import ./rules/correction { Refusal }
import ./rules/edition { Edition, latest_edition }
import ./rules/handbook
import ./rules/lore { Belief, Lore, Telling }
import ./rules/meaning { Meaning, longest_words }
import ./rules/quarrel { Judgment, PastQuarrel, Quarrel, Side }
import ./rules/reading { Condition, Reading }
import ./rules/sign { Sign }
import ./rules/tale { Aftermath }
import ./rules/villager { Villager }
import ./rules/visit { Challenge }

pub fn quoted(meaning: Meaning) -> Text { "‘{direction.set_apart(meaning.words)}’" }

// As in "Odo, Pip and Wren".
pub fn listed(items: [Text]) -> Text {
  if items.size < 2 { return items.join("") }
  "{items[..items.size - 1].join(", ")} and {items[items.size - 1]}"
}

pub fn names(villagers: [Villager]) -> Text {
  listed(villagers.map(villager => "{villager.called}"))
}

pub fn when(condition: Condition) -> Text {
  match condition {
    :lies_in(part) => "when it lies in the {part.name}"
    :shares_with(other) => "when it comes with {other.with_article()}"
  }
}

// As in "‘a journey’ when it lies in the stem".
fn teaching(reading: Reading) -> Text {
  plain = quoted(reading.meaning)
  if reading.stance is :exception(condition) { "{plain} {when(condition)}" } else { plain }
}

fn doctrine(reading: Reading) -> Text {
  "{reading.sign().with_article()} means {teaching(reading)}"
}

// As in "‘a journey’ when it lies in the stem, so one must be bold".
pub fn in_full(reading: Reading) -> Text { "{teaching(reading)}{moral(reading.meaning)}" }

fn moral(meaning: Meaning) -> Text { ", so one must {meaning.counsel.advice}" }

// A meaning's counsel is left unsaid, unless it's all that sets it apart from one of these others.
fn moral_if_needed(meaning: Meaning, others: [Meaning], edition: Edition) -> Text {
  is_needed = others.any(other => other.differs_only_in_counsel(meaning, edition))
  if is_needed { moral(meaning) } else { "" }
}

// A villager says how they know. `oracle` is "you" to the oracle's face.
fn citation(belief: Belief, oracle: Str) -> Text {
  source = belief.source
  lesson = "that it means {teaching(source)}"
  if belief.teller is some(teller) { return "{teller.called} told me {lesson}" }
  if source.was_addressed_to(belief.holder) {
    return "On {source.day.called} {oracle} told me {lesson}"
  }

  "On {source.day.called} I heard {oracle} tell {source.client.called} {lesson}"
}

pub fn remark(belief: Belief, oracle: Str = "you") -> Text {
  "That’s {belief.sighting.sign().with_article()}! {citation(belief, oracle)}."
}

// An objector scoffs at the oracle's counsel, or at their words if that's all that differs.
pub fn objection(challenge: Challenge) -> Text {
  (spoken, belief) = (challenge.spoken.meaning, challenge.objection)
  known = belief.source.meaning
  retort = "But that’s {belief.sighting.sign().with_article()}! {citation(belief, "you")}"
  if spoken.counsel == known.counsel { return "{quoted(spoken)}? {retort}." }
  "Be {spoken.counsel.name}? {retort}{moral(known)}."
}

// Reminds the oracle of all that they've said about a sign. It goes by the latest edition even in
// an old tale, since that's how the words that they're about to type are compared.
pub fn precedent(sign: Sign, past: [Reading]) -> Text {
  meanings = handbook.meanings_in(past.filter(reading => reading.sign() == sign))
  if meanings.is_empty() {
    return "You have never said what {sign.with_article()} means."
  }

  items = meanings.map(meaning => {
    needs_counsel = meanings.any(other => other.differs_only_in_counsel(meaning, latest_edition))
    if needs_counsel { "{quoted(meaning)} ({meaning.counsel.advice})" } else { quoted(meaning) }
  })

  "So far you have said that {sign.with_article()} means {listed(items)}."
}

table haunt(villager: Villager) -> Str {
  :marta  => "Over the last of the buns"
  :odo    => "Above the din of the mill"
  :wren   => "Through the hedge"
  :tobias => "Halfway over the river"
  :hesper => "While winding wool"
  :aldous => "In strictest confidence"
  :pip    => "From up a tree"
}

// `lore` is as it stands that evening. Nobody is told two things in a night, so whatever else
// the hearer knows, they knew before this telling.
pub fn gossip(telling: Telling, lore: Lore) -> Text {
  reading = lore.readings[telling.id]
  known = lore.known_by(telling.hearer).filter(heard => heard.sign() == reading.sign())
  counsel = moral_if_needed(reading.meaning, handbook.meanings_in(known), lore.edition)
  "{haunt(telling.teller)}, {telling.teller.called} tells {telling.hearer.called} that "
    + "{doctrine(reading)}{counsel}."
}

pub fn pronouncement(reading: Reading) -> Text {
  "You declare that {doctrine(reading)}, and that {reading.client.called} must {reading.meaning.counsel.advice}."
}

// How the room takes a reading.
pub fn reception(after: Aftermath, past: [Reading]) -> Text {
  meanings = handbook.meanings_in(past.filter(reading => reading.sign() == after.reading.sign()))
  audience = names(after.visit.audience())
  match after.answer {
    some(:excuse(_)) =>
      "So the art is subtler than anyone knew. {audience} will remember the exception."
    some(:overrule) =>
      "{audience} will go by the new meaning. The rest of the village has yet to hear."
    some(:concede) => "Your slip is forgiven, and carefully written down."
    none if meanings.size > 1 => "You have said otherwise before, but nobody here calls you on it."
    none => "{audience} will remember that."
  }
}

pub fn resolution(belief: Belief) -> Text {
  "{remark(belief, oracle: "the oracle")} So I must {belief.source.meaning.counsel.advice}."
}

pub fn dissent(belief: Belief, from: Belief, edition: Edition) -> Text {
  counsel = moral_if_needed(belief.source.meaning, [from.source.meaning], edition)
  "No, no. {citation(belief, "the oracle")}{counsel}!"
}

pub fn parties(quarrel: Quarrel) -> Text {
  names([quarrel.reader.holder, quarrel.dissenter.holder])
}

// At a hearing, the reader speaks first, and each gives their counsel.
pub fn testimony(belief: Belief) -> Text {
  "That’s {belief.sighting.sign().with_article()}! {citation(belief, "you")}{moral(belief.source.meaning)}."
}

pub fn rebuttal(belief: Belief) -> Text {
  "No, no. {citation(belief, "you")}{moral(belief.source.meaning)}!"
}

pub fn decree(judgment: Judgment) -> Text {
  quarrel = judgment.quarrel
  deed = match judgment.verdict {
    :uphold(side) => "You uphold {quarrel.party(side).holder.called}"
    :distinguish(side, _) => "You draw a distinction for {quarrel.party(side).holder.called}"
    :pronounce(_) => "You read the mark for yourself"
    :send_away => "You send {parties(quarrel)} away"
  }

  ruling = judgment.ruling() else return "{deed}, no wiser than they came."
  "{deed}, and declare that {doctrine(ruling)}{moral(ruling.meaning)}."
}

// How one of the two comes out of a hearing.
pub type Standing = vindicated | excepted | refuted | unheard

pub fn standing(judgment: Judgment, side: Side) -> Standing {
  ruling = judgment.ruling() else return :unheard
  if ruling.meaning == judgment.quarrel.party(side).source.meaning { return :vindicated }
  if judgment.verdict is :distinguish(_, _) { :excepted } else { :refuted }
}

pub table reaction(standing: Standing, side: Side) -> Str {
  :vindicated | _          => "There! I said so all along."
  :excepted   | _          => "So I wasn’t wrong. It was only the wrong mushroom."
  :refuted    | :reader    => "Now you tell me."
  :refuted    | :dissenter => "I’ll go by it, but I don’t have to like it."
  :unheard    | :reader    => "Well, I know what I heard."
  :unheard    | :dissenter => "And so do I."
}

// The handbook's note of one time that a meaning was given.
pub fn occasion(reading: Reading) -> Text {
  client = reading.client.called
  told = if reading.is_from_hearing and reading.companion is some(dissenter) {
    "Ruled between {client} and {dissenter.called} on {reading.day.called}"
  } else {
    "Told to {client} on {reading.day.called}"
  }

  match reading.stance {
    :plain => "{told}."
    :exception(condition) => "{told}, but only {when(condition)}."
    :overruling => "{told}, overruling what went before."
    :withdrawn => "{told}, and hastily taken back."
  }
}

// The handbook's account of one side of a quarrel.
pub fn contention(belief: Belief) -> Text {
  "{belief.holder.called} held that it means {in_full(belief.source)}."
}

pub fn ending(past: PastQuarrel) -> Text {
  match past.verdict {
    some(:uphold(side)) => "The oracle upheld {past.quarrel.party(side).holder.called}."
    some(:distinguish(side, condition)) => "The oracle drew a distinction for {past.quarrel.party(side).holder.called}: only {when(condition)}."
    some(:pronounce(meaning)) =>
      "The oracle gave a meaning of their own: {quoted(meaning)}{moral(meaning)}."
    some(:send_away) => "The oracle sent them away."
    none => "It was never brought to the oracle."
  }
}

// Why a spelling can't be corrected.
pub fn refusal(reason: Refusal) -> Text {
  match reason {
    :blank => "A meaning needs words."
    :too_long => "A meaning can have at most {longest_words} characters."
    :already_given(rival) => "You have also said that {rival.sign().with_article()} means "
      + "{quoted(rival.meaning)}{moral(rival.meaning)}. Two meanings of one sign have to differ."
    :spelled_otherwise(used) =>
      "There is already a meaning {quoted(used)}. Spell it just so, or choose other words."
  }
}
