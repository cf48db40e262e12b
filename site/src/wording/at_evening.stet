// The evening's gossip.
import ../rules/handbook
import ../rules/lore { Lore, Telling }
import ../rules/villager { Villager }
import ./phrases { counsel_if_needed, sign_means }

table haunt(villager: Villager) -> Str {
  :marta  => "Over the last of the buns"
  :odo    => "Above the din of the mill"
  :wren   => "Through the hedge"
  :tobias => "Halfway over the river"
  :hesper => "While winding wool"
  :aldous => "In strictest confidence"
  :pip    => "From up a tree"
}

// `lore` is as it stands that evening. Nobody is told two things in a night, so whatever else
// the hearer knows, they knew before this telling.
pub fn gossip(telling: Telling, lore: Lore) -> Text {
  reading = lore.readings[telling.id]
  known = lore.known_by(telling.hearer).filter(heard => heard.sign() == reading.sign())
  counsel = counsel_if_needed(reading.meaning, handbook.meanings_in(known), lore.edition)
  "{haunt(telling.teller)}, {telling.teller.called} tells {telling.hearer.called} that "
    + "{sign_means(reading)}{counsel}."
}
