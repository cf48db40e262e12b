// One thing that the oracle has said about one sign, and who was there to hear it.
import json { Json }
import ./meaning { Meaning }
import ./point { Point }
import ./sign { Sign }
import ./stain { Part, Sighting }
import ./villager { Villager }

pub table Day | called: Str {
  monday      | "Monday"
  tuesday     | "Tuesday"
  wednesday   | "Wednesday"
  thursday    | "Thursday"
  friday      | "Friday"
  saturday    | "Saturday"
  sunday      | "Sunday"
}

// What an exception depends on.
pub type Condition = lies_in(Part) | shares_with(Sign)
pub Condition is Json

pub fn Condition.holds_for(self, sighting: Sighting) -> Bool {
  match self {
    :lies_in(part) => sighting.part() == part
    :shares_with(other) => sighting.stain.has(other)
  }
}

// The ways in which a mark really does differ from one that was read before.
pub fn differences(now: Sighting, before: Sighting) -> List<Condition> {
  var conditions = now.stain.marks.map(mark => Condition.shares_with(mark.sign))
  conditions.insert(0, :lies_in(now.part()))
  conditions.filter(each => each.holds_for(now) and not each.holds_for(before))
}

// A reading is plain unless it was challenged or settled a quarrel. The other cases are the
// oracle's ways out.
pub type Stance = plain | exception(Condition) | overruling | withdrawn

// Whoever repeats an exception has to be speaking of something that was in the stain.
pub fn Stance.is_true_of(self, sighting: Sighting) -> Bool {
  if self is :exception(condition) { condition.holds_for(sighting) } else { true }
}

pub data Reading {
  day: Day,
  client: Villager,
  companion: Villager?,
  sighting: Sighting,
  // The line that the oracle drew round the sign.
  circle: List<Point>,
  meaning: Meaning,
  stance: Stance,
  // At a hearing, the client is the reader and the companion the dissenter, and both are addressed.
  is_from_hearing: Bool = false,
} where stance.is_true_of(sighting)

pub fn Reading.sign(self) -> Sign { @sighting.sign() }

pub fn Reading.was_addressed_to(self, villager: Villager) -> Bool {
  @client == villager or (@is_from_hearing and @companion == villager)
}

pub fn Reading.was_attended_by(self, villager: Villager) -> Bool {
  @client == villager or @companion == villager
}

pub fn Reading.teaches_the_same_as(self, other: Reading) -> Bool {
  @sign() == other.sign() and @meaning == other.meaning and @stance == other.stance
}

pub fn Reading.is_ruling(self) -> Bool { @stance is :exception(_) | :overruling }

// Whether this reading is a precedent for a mark in another stain.
pub fn Reading.applies_to(self, sighting: Sighting) -> Bool {
  claim result
    == (@sign() == sighting.sign() and @stance != :withdrawn and @stance.is_true_of(sighting))

  if @sign() != sighting.sign() { return false }
  match @stance {
    :plain | :overruling => true
    :exception(condition) => condition.holds_for(sighting)
    :withdrawn => false
  }
}
