// What's said where a villager holds the knife: at home, and at the farewell.
import ../rules/edition { Edition }
import ../rules/lore { Belief }
import ./phrases { counsel_if_needed, no_no, thats_a_sign }

pub fn reader_says(belief: Belief) -> Text {
  "{thats_a_sign(belief, "the oracle")}. So I must {belief.source.meaning.counsel.advice}."
}

pub fn dissenter_says(belief: Belief, reader: Belief, edition: Edition) -> Text {
  counsel = counsel_if_needed(belief.source.meaning, [reader.source.meaning], edition)
  "{no_no(belief, "the oracle")}{counsel}!"
}

// Pip reads a mushroom for the oracle.
pub fn farewell(belief: Belief) -> Text {
  "{thats_a_sign(belief, "you")}. So you must {belief.source.meaning.counsel.advice}."
}
