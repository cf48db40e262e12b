// What's said at a hearing, in the order that it comes. Each of the two gives their counsel.
import ../rules/lore { Belief }
import ../rules/quarrel { Judgment, Side }
import ./phrases { no_no, parties, sign_means, so_one_must, thats_a_sign }

pub fn reader_says(belief: Belief) -> Text {
  "{thats_a_sign(belief, "you")}{so_one_must(belief.source.meaning)}."
}

pub fn dissenter_says(belief: Belief) -> Text {
  "{no_no(belief, "you")}{so_one_must(belief.source.meaning)}!"
}

pub fn declaration(judgment: Judgment) -> Text {
  quarrel = judgment.quarrel
  deed = match judgment.verdict {
    :uphold(side) => "You uphold {quarrel.party(side).holder.called}"
    :distinguish(side, _) => "You draw a distinction for {quarrel.party(side).holder.called}"
    :pronounce(_) => "You read the mark for yourself"
    :send_away => "You send {parties(quarrel)} away"
  }

  ruling = judgment.ruling() else return "{deed}, no wiser than they came."
  "{deed}, and declare that {sign_means(ruling)}{so_one_must(ruling.meaning)}."
}

// How one of the two comes out of a hearing.
pub type Standing = vindicated | excepted | refuted | unheard

pub fn standing(judgment: Judgment, side: Side) -> Standing {
  ruling = judgment.ruling() else return :unheard
  if ruling.meaning == judgment.quarrel.party(side).source.meaning { return :vindicated }
  if judgment.verdict is :distinguish(_, _) { :excepted } else { :refuted }
}

pub table reaction(standing: Standing, side: Side) -> Str {
  :vindicated | _          => "There! I said so all along."
  :excepted   | _          => "So I wasn’t wrong. It was only the wrong mushroom."
  :refuted    | :reader    => "Now you tell me."
  :refuted    | :dissenter => "I’ll go by it, but I don’t have to like it."
  :unheard    | :reader    => "Well, I know what I heard."
  :unheard    | :dissenter => "And so do I."
}
