// The sentences in which readings are spoken of.
import ./rules/handbook
import ./rules/lore { Telling }
import ./rules/meaning { Meaning }
import ./rules/reading { Condition, Reading }
import ./rules/sign { Sign }
import ./rules/villager { Villager }

pub fn quoted(meaning: Meaning) -> Text { "‘{meaning.words}’" }

// As in "Odo, Pip and Wren".
pub fn listed(items: [Text]) -> Text {
  if items.size < 2 { return items.join("") }
  "{items[..items.size - 1].join(", ")} and {items[items.size - 1]}"
}

pub fn when(condition: Condition) -> Text {
  match condition {
    :lies_in(part) => "when it lies in the {part.name}"
    :shares_with(other) => "when it comes with {other.with_article()}"
  }
}

// As in "a fork means ‘a journey’ when it lies in the stem".
pub fn doctrine(reading: Reading) -> Text {
  plain = "{reading.sign().with_article()} means {quoted(reading.meaning)}"
  if reading.stance is :exception(condition) { "{plain} {when(condition)}" } else { plain }
}

// Reminds the oracle of all that they've said about a sign.
pub fn precedent(sign: Sign, past: [Reading]) -> Text {
  meanings = handbook.meanings_in(past.filter(reading => reading.sign() == sign))
  if meanings.is_empty() {
    return "You have never said what {sign.with_article()} means."
  }

  "So far you have said that {sign.with_article()} means {listed(meanings.map(quoted))}."
}

table haunt(villager: Villager) -> Str {
  :marta  => "Over the last of the buns"
  :odo    => "Above the din of the mill"
  :wren   => "Through the hedge"
  :tobias => "Halfway over the river"
  :hesper => "While winding wool"
  :aldous => "In strictest confidence"
  :pip    => "From up a tree"
}

pub fn gossip(telling: Telling, reading: Reading) -> Text {
  "{haunt(telling.teller)}, {telling.teller.called} tells {telling.hearer.called} that {doctrine(reading)}."
}

pub fn pronouncement(reading: Reading) -> Text {
  "You declare that {doctrine(reading)}, and that {reading.client.called} must {reading.meaning.counsel.advice}."
}
