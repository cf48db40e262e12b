// What the handbook says of readings, quarrels and corrections.
import ../rules/correction { Refusal }
import ../rules/lore { Belief }
import ../rules/meaning { longest_words }
import ../rules/quarrel { PastQuarrel }
import ../rules/reading { Reading }
import ./phrases { in_full, quoted, so_one_must, when }

// A note of one time that a meaning was given.
pub fn occasion(reading: Reading) -> Text {
  client = reading.client.called
  told = if reading.is_from_hearing and reading.companion is some(dissenter) {
    "Ruled between {client} and {dissenter.called} on {reading.day.called}"
  } else {
    "Told to {client} on {reading.day.called}"
  }

  match reading.stance {
    :plain => "{told}."
    :exception(condition) => "{told}, but only {when(condition)}."
    :overruling => "{told}, overruling what went before."
    :withdrawn => "{told}, and hastily taken back."
  }
}

pub fn side_of_quarrel(belief: Belief) -> Text {
  "{belief.holder.called} held that it means {in_full(belief.source)}."
}

pub fn end_of_quarrel(past: PastQuarrel) -> Text {
  match past.verdict {
    some(:uphold(side)) => "The oracle upheld {past.quarrel.party(side).holder.called}."
    some(:distinguish(side, condition)) => "The oracle drew a distinction for {past.quarrel.party(side).holder.called}: only {when(condition)}."
    some(:pronounce(meaning)) =>
      "The oracle gave a meaning of their own: {quoted(meaning)}{so_one_must(meaning)}."
    some(:send_away) => "The oracle sent them away."
    none => "It was never brought to the oracle."
  }
}

// Why a spelling can't be corrected.
pub fn refusal(reason: Refusal) -> Text {
  match reason {
    :blank => "A meaning needs words."
    :too_long => "A meaning can have at most {longest_words} characters."
    :already_given(rival) => "You have also said that {rival.sign().with_article()} means "
      + "{quoted(rival.meaning)}{so_one_must(rival.meaning)}. Two meanings of one sign have to differ."
    :spelled_otherwise(used) =>
      "There is already a meaning {quoted(used)}. Spell it just so, or choose other words."
  }
}
