// A villager's visit to the oracle, and the argument that it may turn into.
import json { Json }
import random { Rng }
import ./edition { Edition }
import ./lore { Belief, Lore }
import ./meaning { Meaning }
import ./point { Point }
import ./reading { Condition, Day, Reading }
import ./sign { Sign }
import ./stain { Sighting, Stain }
import ./trouble { Trouble }
import ./villager { Villager }

pub data Visit { day: Day, trouble: Trouble, companion: Villager?, stain: Stain }

pub fn arrange(day: Day, trouble: Trouble, lore: Lore, edit rng: Rng) -> Visit {
  claim result.day == day

  converts =
    Villager.all.filter(other => other != trouble.villager and not lore.known_by(other).is_empty())
  companion = if day != :monday and rng.chance(0.75) { rng.choice(converts) } else { none }
  signs = choose_signs(day, lore, lore.signs_known_by(companion else trouble.villager), edit rng)
  Visit { day, trouble, companion, stain: stain.grow(signs, edit rng) }
}

// A stain has a sign that's familiar to someone in the room. Early in the week it also has one
// that has never been read, and more to choose from. After that, the oracle is on their own.
fn choose_signs(day: Day, lore: Lore, familiar: [Sign], edit rng: Rng) -> List<Sign> {
  if lore.readings.is_empty() { return [:fork, :ring, :island] }

  is_early = day is :monday | :tuesday
  unread = Sign.all.filter(sign => not lore.readings.any(past => past.sign() == sign))
  var signs = List<Sign>()
  if rng.choice(familiar) is some(sign) { signs.push(sign) }
  if is_early and rng.choice(unread) is some(sign) { signs.push(sign) }
  stain.padded(signs, if is_early { 4 } else { 3 }, edit rng)
}

pub fn Visit.audience(self) -> List<Villager> {
  claim every villager: Villager {
    result.has(villager) == (villager == @trouble.villager or @companion == villager)
  }

  if @companion is some(companion) { [@trouble.villager, companion] } else { [@trouble.villager] }
}

// Whether a reading is written down with this visit's day, audience and mushroom.
pub spec fn Visit.is_occasion_of(self, reading: Reading) -> Bool {
  reading.day == @day
    and reading.client == @trouble.villager
    and reading.companion == @companion
    and identical(reading.sighting.stain, @stain)
    and not reading.is_from_hearing
}

// What the audience blurts out on seeing the stain. Each names a different sign, if they know one.
pub fn Visit.remarks(self, lore: Lore) -> List<Belief> {
  claim every remark in result {
    lore.supports(remark)
      and identical(remark.sighting.stain, @stain)
      and @audience().has(remark.holder)
  }

  var remarks = List<Belief>()
  for villager in @audience() {
    for belief in take lore.beliefs_about(villager, @stain) {
      if remarks.any(made => made.sighting.index == belief.sighting.index) { continue }
      remarks.push(belief)
      break
    }
  }

  remarks
}

// The first of the audience who understands the sign to mean something else.
pub fn Visit.objection(self, lore: Lore, spoken: Reading) -> Belief? {
  claim if result is some(belief) {
    lore.supports(belief)
      and identical(belief.sighting, spoken.sighting)
      and @audience().has(belief.holder)
      and belief.source.meaning != spoken.meaning
  }

  // Someone objects just when someone in the room knows better.
  claim (result is not none)
    == any villager in @audience() { lore.knows_better(villager, spoken.sighting, spoken.meaning) }

  // Whichever reading they trust, nobody who can read the mark sits through a meaning that's new to
  // them.
  claim if result is none {
    every villager in @audience() {
      if any id in 0..lore.readings.size { lore.could_go_by(villager, id, spoken.sighting) } {
        any id, known in lore.readings {
          lore.could_go_by(villager, id, spoken.sighting) and known.meaning == spoken.meaning
        }
      }
    }
  }

  for villager in @audience() {
    belief = lore.interpret(villager, spoken.sighting) else continue
    if belief.source.meaning != spoken.meaning { return belief }
  }

  none
}

// The oracle circles the stain's mark at `index`, and says what it means.
pub data Pronouncement { index: Int, circle: List<Point>, meaning: Meaning }
pub Pronouncement is Json

pub spec fn Pronouncement.is_written_as(self, reading: Reading) -> Bool {
  reading.sighting.index == @index
    and identical(reading.circle, @circle)
    and reading.meaning == @meaning
    and reading.stance == :plain
}

pub fn Visit.hear(self, said: Pronouncement) -> Reading? {
  claim if result is some(heard) {
    every villager: Villager { heard.was_attended_by(villager) == @audience().has(villager) }
  }

  if not 0 <= said.index < @stain.marks.size { return none }

  Reading {
    day: @day,
    client: @trouble.villager,
    companion: @companion,
    sighting: Sighting { stain: @stain, index: said.index },
    circle: said.circle,
    meaning: said.meaning,
    stance: :plain,
  }
}

pub data Challenge { visit: Visit, spoken: Reading, objection: Belief }

pub type Answer = concede | overrule | excuse(Condition)
pub Answer is Json

// The ways in which this stain really does differ from the one that the objector remembers.
pub fn Challenge.excuses(self) -> List<Condition> {
  claim every excuse in result {
    excuse.holds_for(@spoken.sighting) and not excuse.holds_for(@objection.source.sighting)
  }

  claim every excuse: Condition {
    if excuse.holds_for(@spoken.sighting) and not excuse.holds_for(@objection.source.sighting) {
      result.has(excuse)
    }
  }

  reading.differences(@spoken.sighting, @objection.source.sighting)
}

// An answer changes only the reading's stance. After a concession, the objector's meaning follows,
// with any condition that they cited.
pub spec fn Challenge.is_settled_as(
  self,
  answer: Answer,
  added: [Reading],
  edition: Edition,
) -> Bool {
  match answer {
    :overrule => identical(added, [Reading { ..@spoken, stance: :overruling }])
    :excuse(condition) => condition.holds_for(@spoken.sighting)
      and identical(added, [Reading { ..@spoken, stance: :exception(condition) }])
    :concede => {
      cited = @objection.source
      stance = if edition != :first and cited.stance is :exception(_) {
        cited.stance
      } else {
        :plain
      }

      stance.is_true_of(@spoken.sighting) and identical(added, [
        Reading { ..@spoken, stance: :withdrawn },
        Reading { ..@spoken, meaning: cited.meaning, stance },
      ])
    }
  }
}

// The challenged reading as it goes on record. It's none if the excuse is a lie.
pub fn Challenge.settle(self, answer: Answer) -> Reading? {
  match answer {
    :concede => Reading { ..@spoken, stance: :withdrawn }
    :overrule => Reading { ..@spoken, stance: :overruling }
    :excuse(condition) if @excuses().has(condition) => Reading {
      ..@spoken,
      stance: :exception(condition),
    }
    :excuse(_) => none
  }
}

// The reading that the objector wanted, which follows one that's taken back.
pub fn Challenge.concession(self, edition: Edition) -> Reading {
  var granted = Reading { ..@spoken, meaning: @objection.source.meaning }
  if edition.has(:conceded_conditions) and @objection.source.stance is :exception(condition) {
    granted.stance = :exception(condition)
  }

  granted
}
