// What the village does with the oracle's readings when the oracle isn't there.
import random { Rng }
import ./lore { Belief, Lore, Telling }
import ./reading { Day }
import ./stain
import ./villager { Villager }

const tellings_a_night = 4

// An evening's talk, in which a few villagers each hear of one reading that's new to them.
pub fn spread(edit lore: Lore, day: Day, edit rng: Rng) {
  claim identical(lore.readings, old lore.readings)
  claim lore.edition == old lore.edition

  // Earlier talk stays as it was, and all that's added is dated tonight.
  spec earlier = old lore.tellings.size
  claim earlier <= lore.tellings.size and lore.tellings[..earlier] == old lore.tellings
  claim every i in earlier..lore.tellings.size { lore.tellings[i].day == day }
  claim if every telling in old lore.tellings { telling.day != day } {
    lore.tellings == old lore.tellings + lore.tellings_on(day)
  }

  claim every i in earlier..lore.tellings.size {
    lore.readings[lore.tellings[i].id].stance != :withdrawn
  }

  for hearer in rng.sample(Villager.all, tellings_a_night) {
    if rng.choice(news_for(hearer, lore, day)) is some(telling) { lore.tell(telling) }
  }
}

// Nobody passes on more than one reading in a night.
fn news_for(hearer: Villager, lore: Lore, day: Day) -> List<Telling> {
  claim every telling in result {
    telling.day == day and lore.readings.get(telling.id)?.stance != :withdrawn
  }

  // Nobody is kept from a ruling that would change their mind, whatever they once knew.
  claim if lore.edition != :first {
    every id in 0..lore.readings.size {
      every teller in Villager.all {
        if lore.would_sway(hearer, id)
            and lore.knows(teller, id)
            and not lore.tellings_on(day).any(told => told.teller == teller) {
          result.has(Telling { day, teller, hearer, id })
        }
      }
    }
  }

  tonight = lore.tellings_on(day)
  tellers = Villager.all.filter(teller => not tonight.any(told => told.teller == teller))
  var news = List<Telling>()
  for id, past in lore.readings {
    invariant every done in 0..id {
      every teller in tellers {
        if lore.edition != :first and lore.would_sway(hearer, done) and lore.knows(teller, done) {
          news.has(Telling { day, teller, hearer, id: done })
        }
      }
    }

    if past.stance == :withdrawn or lore.is_old_news(hearer, id) { continue }
    spec before = news
    for at, teller in tellers {
      invariant every kept in before { news.has(kept) }
      invariant every asked in tellers[..at] {
        if lore.knows(asked, id) { news.has(Telling { day, teller: asked, hearer, id }) }
      }

      if lore.knows(teller, id) { news.push(Telling { day, teller, hearer, id }) }
    }
  }

  news
}

// A villager slices mushrooms until one shows a sign that they can read. It's none if they know
// no reading to go by.
pub fn read_alone(villager: Villager, lore: Lore, edit rng: Rng) -> Belief? {
  claim if result is some(belief) { belief.holder == villager and lore.supports(belief) }

  known = lore.known_by(villager)
  loop {
    hoped_for = try rng.choice(known)
    sliced = stain.grow(stain.padded([hoped_for.sign()], 3, edit rng), edit rng)
    if rng.choice(lore.beliefs_about(villager, sliced)) is some(belief) { return belief }
  }
}

// A neighbor who would read the same mark differently.
pub fn dissent(from: Belief, lore: Lore) -> Belief? {
  claim if result is some(belief) {
    lore.supports(belief)
      and identical(belief.sighting, from.sighting)
      and belief.source.meaning != from.source.meaning
  }

  claim (result is not none) == any neighbor in Villager.all {
    lore.knows_better(neighbor, from.sighting, from.source.meaning)
  }

  for neighbor in Villager.all {
    belief = lore.interpret(neighbor, from.sighting) else continue
    if belief.source.meaning != from.source.meaning { return belief }
  }

  none
}
