// Who knows which readings, and what they make of a sign because of them.
import ./edition { Edition }
import ./meaning { Meaning }
import ./reading { Day, Reading }
import ./sign { Sign }
import ./stain { Sighting, Stain }
import ./villager { Villager }

// One villager passing a reading on to another. A reading's id is its place in `Lore.readings`.
pub data Telling { day: Day, teller: Villager, hearer: Villager, id: Int }

pub type Lore {
  pub readonly edition: Edition,
  pub readonly readings: List<Reading>,
  pub readonly tellings: List<Telling>,
}
  claim every telling in @tellings { 0 <= telling.id < @readings.size }
  // No rumor starts from nothing. Each teller was there, or had already been told.
  claim every i, telling in @tellings {
    @readings[telling.id].was_attended_by(telling.teller) or any j in 0..i {
      @tellings[j].hearer == telling.teller and @tellings[j].id == telling.id
    }
  }
  // Nobody is told of a reading that they were at.
  claim every telling in @tellings { not @readings[telling.id].was_attended_by(telling.hearer) }

// What a villager makes of a mark, and the reading that they have it from. The teller is none if
// they were there themselves. Only this file can make one.
pub type Belief {
  pub readonly holder: Villager,
  pub readonly sighting: Sighting,
  pub readonly source: Reading,
  pub readonly teller: Villager?,
}
  // The sign is in the stain that they're looking at, and so is any other that they'll mention.
  claim @source.sign() == @sighting.sign()
  claim if @source.stance is :exception(:shares_with(other)) { @sighting.stain.has(other) }
  claim if @source.stance is :exception(:lies_in(part)) { @sighting.part() == part }
  // Nobody goes by what the oracle took back.
  claim @source.stance != :withdrawn

pub fn Lore.new(edition: Edition) -> Lore { Lore { edition, readings: [], tellings: [] } }

pub fn Lore.record(edit self, take reading: Reading) {
  claim identical(@readings, old @readings + [reading])
  claim identical(@tellings, old @tellings)

  @readings.push(reading)
}

pub fn Lore.knows(self, villager: Villager, id: Int) -> Bool {
  claim result
    == (0 <= id < @readings.size
      and (@readings[id].client == villager
        or @readings[id].companion == villager
        or any telling in @tellings { telling.hearer == villager and telling.id == id }))

  reading = @readings.get(id) else return false
  reading.was_attended_by(villager) or @teller_of(villager, id) is not none
}

// The readings that a villager knows of, apart from those that were taken back.
pub fn Lore.known_by(self, villager: Villager) -> List<Reading> {
  claim every id, reading in @readings {
    if @has_learned(villager, id) {
      any kept in result { identical(kept, reading) }
    }
  }

  claim every kept in result {
    any id, reading in @readings { @has_learned(villager, id) and identical(kept, reading) }
  }

  var known = List<Reading>()
  for id, reading in @readings {
    if @knows(villager, id) and reading.stance != :withdrawn { known.push(reading) }
  }

  known
}

pub fn Lore.signs_known_by(self, villager: Villager) -> List<Sign> {
  claim every sign: Sign {
    result.has(sign)
      == any id, reading in @readings { @has_learned(villager, id) and reading.sign() == sign }
  }

  known = @known_by(villager)
  Sign.all.filter(sign => known.any(reading => reading.sign() == sign))
}

pub fn Lore.who_has_learned(self, sign: Sign, meaning: Meaning) -> List<Villager> {
  claim every villager: Villager {
    result.has(villager) == any id, reading in @readings {
      @has_learned(villager, id) and reading.sign() == sign and reading.meaning == meaning
    }
  }

  Villager.all.filter(villager => {
    @known_by(villager).any(reading => reading.sign() == sign and reading.meaning == meaning)
  })
}

spec fn Lore.has_learned(self, villager: Villager, id: Int) -> Bool {
  @knows(villager, id) and @readings.get(id)?.stance != :withdrawn
}

// Whether a villager knows of a reading that says the same as this one. A ruling is news again if
// they know that the oracle ruled otherwise in between.
pub fn Lore.is_old_news(self, villager: Villager, id: Int) -> Bool {
  require 0 <= id < @readings.size
  claim if @edition != :first and @would_sway(villager, id) { not result }

  news = @readings[id]
  can_lapse = @edition.has(:retold_rulings) and news.is_ruling()
  var is_old = false
  for other, known in @readings {
    invariant if is_old and can_lapse {
      any same in 0..other {
        @knows(villager, same)
          and @readings[same].teaches_the_same_as(news)
          and every later in same..min(other, id) {
            if @knows(villager, later)
                and @readings[later].sign() == news.sign()
                and @readings[later].is_ruling() {
              @readings[later].teaches_the_same_as(news)
            }
          }
      }
    }

    if not @knows(villager, other) or known.sign() != news.sign() { continue }
    if known.teaches_the_same_as(news) {
      is_old = true
    } else if can_lapse and known.is_ruling() and other < id {
      is_old = false
    }
  }

  is_old
}

pub fn Lore.tellings_on(self, day: Day) -> List<Telling> {
  @tellings.filter(telling => telling.day == day)
}

fn Lore.teller_of(self, villager: Villager, id: Int) -> Villager? {
  @tellings.first_where(telling => telling.hearer == villager and telling.id == id)?.teller
}

// Does nothing unless the teller knows the reading and it's news to the hearer.
pub fn Lore.tell(edit self, telling: Telling) {
  spec is_news = (old self).knows(telling.teller, telling.id)
    and not (old self).knows(telling.hearer, telling.id)
  claim @tellings == if is_news { old @tellings + [telling] } else { old @tellings }
  claim identical(@readings, old @readings)

  if @knows(telling.teller, telling.id) and not @knows(telling.hearer, telling.id) {
    @tellings.push(telling)
  }
}

// What a villager takes a mark to mean. It's none if no reading that they know of applies.
pub fn Lore.interpret(self, villager: Villager, sighting: Sighting) -> Belief? {
  claim (result is none) == every id, reading in @readings {
    not (@knows(villager, id) and reading.applies_to(sighting))
  }

  claim if result is some(belief) {
    belief.holder == villager and identical(belief.sighting, sighting) and @supports(belief)
  }

  var best: Int? = none
  for id, reading in @readings {
    invariant if best is some(leader) { leader < id and @could_go_by(villager, leader, sighting) }
    invariant every other in 0..id {
      if @could_go_by(villager, other, sighting) {
        best is some(leader) and (leader == other or @prefers(villager, leader, other))
      }
    }

    if not @knows(villager, id) or not reading.applies_to(sighting) { continue }
    if best is some(rival) and @weight(villager, rival) > @weight(villager, id) { continue }
    best = id
  }

  id = try best
  Belief { holder: villager, sighting, source: @readings[id], teller: @teller_of(villager, id) }
}

// All that a villager can make of a stain.
pub fn Lore.beliefs_about(self, villager: Villager, stain: Stain) -> List<Belief> {
  claim every belief in result {
    belief.holder == villager and identical(belief.sighting.stain, stain) and @supports(belief)
  }

  var beliefs = List<Belief>()
  for index in 0..stain.marks.size {
    if @interpret(villager, Sighting { stain: copy stain, index }) is some(belief) {
      beliefs.push(belief)
    }
  }

  beliefs
}

// Whether a belief comes from a reading that its holder attended or was told about, which is the
// one that they trust, and which they heard in the way that they say they did.
pub spec fn Lore.supports(self, belief: Belief) -> Bool {
  any id, reading in @readings {
    @knows(belief.holder, id)
      and identical(reading, belief.source)
      and @trusts(belief.holder, id, belief.sighting)
      and match belief.teller {
        none => reading.was_attended_by(belief.holder)
        some(teller) => any telling in @tellings {
          telling.teller == teller and telling.hearer == belief.holder and telling.id == id
        }
      }
  }
}

pub spec fn Lore.could_go_by(self, villager: Villager, id: Int, sighting: Sighting) -> Bool {
  0 <= id < @readings.size and @knows(villager, id) and @readings[id].applies_to(sighting)
}

// Whether this is the reading that a villager goes by, of all those that they could.
pub spec fn Lore.trusts(self, villager: Villager, id: Int, sighting: Sighting) -> Bool {
  @could_go_by(villager, id, sighting) and every other in 0..@readings.size {
    if other != id and @could_go_by(villager, other, sighting) { @prefers(villager, id, other) }
  }
}

// Whether a villager takes the mark to mean something other than this.
pub spec fn Lore.knows_better(
  self,
  villager: Villager,
  sighting: Sighting,
  meaning: Meaning,
) -> Bool {
  any id, reading in @readings {
    @trusts(villager, id, sighting) and reading.meaning != meaning
  }
}

// Whether this is a ruling on some mark that a villager reads otherwise, by an earlier reading.
pub spec fn Lore.would_sway(self, villager: Villager, id: Int) -> Bool {
  require 0 <= id < @readings.size

  @readings[id].stance is :exception(_) | :overruling and any sighting: Sighting {
    @readings[id].applies_to(sighting) and any earlier in 0..id {
      @trusts(villager, earlier, sighting) and @readings[earlier].meaning != @readings[id].meaning
    }
  }
}

// The rule that `weight` has to follow, in the README's terms.
spec fn Lore.prefers(self, villager: Villager, id: Int, other: Int) -> Bool {
  require 0 <= id < @readings.size and 0 <= other < @readings.size

  (reading, rival) = (@readings[id], @readings[other])
  if reading.stance != :plain { return rival.stance == :plain or id > other }
  if rival.stance != :plain { return false }
  if reading.was_attended_by(villager) == rival.was_attended_by(villager) { return id < other }
  reading.was_attended_by(villager)
}

// A villager trusts the oracle's latest ruling, whether it was made at a visit or a hearing, then
// the first thing that they heard with their own ears, and then the oldest hearsay.
fn Lore.weight(self, villager: Villager, id: Int) -> (Int, Int) {
  reading = @readings[id]
  if reading.stance != :plain { return (2, id) }
  (if reading.was_attended_by(villager) { 1 } else { 0 }, -id)
}
