import random
import ../rules/edition { latest_edition }
import ../rules/gossip as talk
import ../rules/reading { Day, Reading, Stance }
import ../rules/samples { sighting_of }
import ./listener { Gist, forecasts, gist, gist_of }

test "gossip has a counsel just when the hearer knew that sign by those words with another" {
  (readings, sightings) = (forecasts(), [sighting_of(:fork), sighting_of(:ring)])
  stances: List<Stance> = [:plain, :overruling, :withdrawn, :exception(:lies_in(:cap))]
  var lore = Lore(latest_edition), rng = random.new(each(0..10)), counseled = 0
  for day in Day.all {
    for given in rng.sample(readings, 3) {
      lore.record(Reading {
        ..given,
        client: Villager.all[rng.below(Villager.all.size)],
        sighting: sightings[rng.below(sightings.size)],
        stance: stances[rng.below(stances.size)],
      })
    }

    var before = copy lore
    talk.spread(edit lore, day, edit rng)
    for telling in lore.tellings_on(day) {
      news = lore.readings[telling.id]
      meant = gist_of(news.meaning)
      could_mistake = before.known_by(telling.hearer).any(known => {
        was = gist_of(known.meaning)
        known.sign() == news.sign() and was.weather == meant.weather and was != meant
      })

      heard = gist(gossip(telling, lore))
      expect heard == if could_mistake { meant } else { Gist { ..meant, counsel: none } }
      if could_mistake { counseled += 1 }
      before.tell(telling)
    }
  }

  expect 0 < counseled < lore.tellings.size
}
