// What the village does with the oracle's readings when the oracle isn't there.
import random { Rng }
import ./lore { Belief, Lore, Telling }
import ./reading { Day }
import ./stain
import ./villager { Villager }

const tellings_a_night = 4

// An evening's talk, in which a few villagers each hear of one reading that's new to them.
pub fn spread(edit village: Lore, day: Day, edit rng: Rng) {
  claim identical(village.readings, old village.readings)
  claim village.edition == old village.edition

  // Earlier talk stays as it was, and all that's added is dated tonight.
  spec earlier = old village.tellings.size
  claim earlier <= village.tellings.size and village.tellings[..earlier] == old village.tellings
  claim every i in earlier..village.tellings.size { village.tellings[i].day == day }
  claim if every telling in old village.tellings { telling.day != day } {
    village.tellings == old village.tellings + village.tellings_on(day)
  }

  claim every i in earlier..village.tellings.size {
    village.readings[village.tellings[i].id].stance != :withdrawn
  }

  for hearer in rng.sample(Villager.all, tellings_a_night) {
    if rng.choice(news_for(hearer, village, day)) is some(telling) { village.tell(telling) }
  }
}

// Nobody passes on more than one reading in a night.
fn news_for(hearer: Villager, village: Lore, day: Day) -> List<Telling> {
  claim every telling in result {
    telling.day == day and village.readings.get(telling.id)?.stance != :withdrawn
  }

  // Nobody is kept from a ruling that would change their mind, whatever they once knew.
  claim if village.edition != :first {
    every id in 0..village.readings.size {
      every teller in Villager.all {
        if village.would_sway(hearer, id)
            and village.knows(teller, id)
            and not village.tellings_on(day).any(told => told.teller == teller) {
          result.has(Telling { day, teller, hearer, id })
        }
      }
    }
  }

  tonight = village.tellings_on(day)
  tellers = Villager.all.filter(teller => not tonight.any(told => told.teller == teller))
  var news = List<Telling>()
  for id, past in village.readings {
    invariant every done in 0..id {
      every teller in tellers {
        if village.edition != :first
            and village.would_sway(hearer, done)
            and village.knows(teller, done) {
          news.has(Telling { day, teller, hearer, id: done })
        }
      }
    }

    if past.stance == :withdrawn or village.is_old_news(hearer, id) { continue }
    spec before = news
    for at, teller in tellers {
      invariant every kept in before { news.has(kept) }
      invariant every asked in tellers[..at] {
        if village.knows(asked, id) { news.has(Telling { day, teller: asked, hearer, id }) }
      }

      if village.knows(teller, id) { news.push(Telling { day, teller, hearer, id }) }
    }
  }

  news
}

// A villager slices mushrooms until one shows a sign that they can read. It's none if they know
// no reading to go by.
pub fn read_alone(villager: Villager, village: Lore, edit rng: Rng) -> Belief? {
  claim if result is some(belief) { belief.holder == villager and village.supports(belief) }

  known = village.known_by(villager)
  loop {
    hoped_for = try rng.choice(known)
    sliced = stain.grow(stain.padded([hoped_for.sign()], 3, edit rng), edit rng)
    if rng.choice(village.beliefs_about(villager, sliced)) is some(belief) { return belief }
  }
}

// A neighbor who would read the same mark differently.
pub fn dissent(from: Belief, village: Lore) -> Belief? {
  claim if result is some(belief) {
    village.supports(belief)
      and identical(belief.sighting, from.sighting)
      and belief.source.meaning != from.source.meaning
  }

  claim (result is not none) == any neighbor in Villager.all {
    village.knows_better(neighbor, from.sighting, from.source.meaning)
  }

  for neighbor in Villager.all {
    belief = village.interpret(neighbor, from.sighting) else continue
    if belief.source.meaning != from.source.meaning { return belief }
  }

  none
}
