// The pieces that several scenes build their sentences from. Each scene has a file beside this.
import ../direction
import ../rules/edition { Edition }
import ../rules/lore { Belief }
import ../rules/meaning { Meaning }
import ../rules/quarrel { Quarrel }
import ../rules/reading { Condition, Reading }
import ../rules/villager { Villager }

// As in "Odo, Pip and Wren".
pub fn listed(items: [Text]) -> Text {
  if items.size < 2 { return items.join("") }
  "{items[..items.size - 1].join(", ")} and {items[items.size - 1]}"
}

pub fn names(villagers: [Villager]) -> Text {
  listed(villagers.map(villager => "{villager.called}"))
}

pub fn parties(quarrel: Quarrel) -> Text {
  names([quarrel.reader.holder, quarrel.dissenter.holder])
}

pub fn quoted(meaning: Meaning) -> Text { "‘{direction.set_apart(meaning.words)}’" }

pub fn when(condition: Condition) -> Text {
  match condition {
    :lies_in(part) => "when it lies in the {part.name}"
    :shares_with(other) => "when it comes with {other.with_article()}"
  }
}

// As in "‘a journey’ when it lies in the stem".
fn with_condition(reading: Reading) -> Text {
  plain = quoted(reading.meaning)
  if reading.stance is :exception(condition) { "{plain} {when(condition)}" } else { plain }
}

// As in "a fork means ‘a journey’ when it lies in the stem".
pub fn sign_means(reading: Reading) -> Text {
  "{reading.sign().with_article()} means {with_condition(reading)}"
}

// As in "‘a journey’ when it lies in the stem, so one must be bold".
pub fn in_full(reading: Reading) -> Text {
  "{with_condition(reading)}{so_one_must(reading.meaning)}"
}

pub fn so_one_must(meaning: Meaning) -> Text { ", so one must {meaning.counsel.advice}" }

// A meaning's counsel is left unsaid, unless it's all that sets it apart from one of these others.
pub fn counsel_if_needed(meaning: Meaning, others: [Meaning], edition: Edition) -> Text {
  is_needed = others.any(other => other.differs_only_in_counsel(meaning, edition))
  if is_needed { so_one_must(meaning) } else { "" }
}

// As in "That’s a fork! Pip told me that it means ‘rain’". `oracle` is "you" to the oracle's face.
pub fn thats_a_sign(belief: Belief, oracle: Str, opening: Str = "That’s") -> Text {
  "{opening} {belief.sighting.sign().with_article()}! {citation(belief, oracle)}"
}

// As in "No, no. Pip told me that it means ‘rain’".
pub fn no_no(belief: Belief, oracle: Str) -> Text { "No, no. {citation(belief, oracle)}" }

// A villager says how they know.
fn citation(belief: Belief, oracle: Str) -> Text {
  source = belief.source
  lesson = "that it means {with_condition(source)}"
  if belief.teller is some(teller) { return "{teller.called} told me {lesson}" }
  if source.was_addressed_to(belief.holder) {
    return "On {source.day.called} {oracle} told me {lesson}"
  }

  "On {source.day.called} I heard {oracle} tell {source.client.called} {lesson}"
}
