import random
import ./rules/gossip as talk
import ./rules/meaning { Counsel }
import ./rules/reading { Day, Stance }
import ./rules/rehearsal
import ./rules/samples { reading_for, sighting_of }
import ./rules/troubles
import ./rules/visit { Visit }

test "an exception is always spoken of with its condition" {
  island = sighting_of(:island, part: :stem, others: [:moon])
  expect doctrine(reading_for(:odo, island, "rain")) == "an island means ‘rain’"
  expect doctrine(reading_for(:odo, island, "rain", stance: :exception(:lies_in(:stem))))
    == "an island means ‘rain’ when it lies in the stem"
  expect doctrine(reading_for(:odo, island, "rain", stance: :exception(:shares_with(:moon))))
    == "an island means ‘rain’ when it comes with a moon"
}

test "the oracle is reminded of each meaning of a sign, once" {
  past = ["rain", "sun", "rain", "snow"].map(words => reading_for(:odo, sighting_of(:fork), words))
  expect precedent(:fork, past)
    == "So far you have said that a fork means ‘rain’, ‘sun’ and ‘snow’."
  expect precedent(:ring, past) == "You have never said what a ring means."
}

test "a villager says how they came to know a reading" {
  fork = sighting_of(:fork)
  var lore = Lore(latest_edition)
  lore.record(reading_for(:odo, fork, "rain", companion: :pip))
  lore.tell(Telling { day: :friday, teller: :pip, hearer: :wren, id: 0 })
  beliefs = Villager.all.filter_map(villager => lore.interpret(villager, fork))
  expect beliefs.map(belief => remark(belief)) == [
    "That’s a fork! On Monday you told me that it means ‘rain’.",
    "That’s a fork! Pip told me that it means ‘rain’.",
    "That’s a fork! On Monday I heard you tell Odo that it means ‘rain’.",
  ]
}

test "both cite a ruling between them as told to them, and nobody else knows of it" {
  var played = rehearsal.odo_against_wren()
  played.play(:judge(:uphold(:dissenter)))
  lore = played.tale.lore
  fork = sighting_of(:fork, part: each(:cap, :stem), others: each([], [Sign.island]))
  for villager in [Villager.odo, Villager.wren] {
    expect lore.interpret(villager, fork).map(belief => remark(belief))
      == "That’s a fork! On Wednesday you told me that it means ‘an open door’."
  }

  expect Villager.all.filter(villager => lore.knows(villager, lore.readings.size - 1))
    == [:odo, :wren]
}

// What a listener gathers from a sentence about the weather.
type Gist { weather: Text?, counsel: Counsel? }

fn gist(sentence: Str) -> Gist {
  heard = sentence.lower_ascii()
  weathers: List<Text> = ["rain", "snow"]
  Gist {
    weather: weathers.first_where(weather => heard.contains(weather)),
    counsel: Counsel.all.first_where(counsel => heard.contains(counsel.advice)),
  }
}

fn gist_of(meaning: Meaning) -> Gist { gist("{meaning.words}, so {meaning.counsel.advice}") }

fn Gist.contradicts(self, other: Gist) -> Bool {
  (@weather is not none and other.weather is not none and @weather != other.weather)
    or (@counsel is not none and other.counsel is not none and @counsel != other.counsel)
}

// A reading of a fork for each counsel, with snow and with several spellings of rain.
fn forecasts() -> List<Reading> {
  fork = sighting_of(:fork)
  ["heavy rain", "Heavy Rain", "heavy \u{a0}rain", "“heavy rain.”", "snow"].flat_map(words => {
    Counsel.all.map(counsel => reading_for(:odo, fork, words, counsel: counsel))
  })
}

fn belief_in(reading: Reading) -> Belief {
  var lore = Lore(latest_edition)
  lore.record(reading)
  lore.interpret(reading.client, reading.sighting) else panic("the client was there")
}

test "every objection scoffs at something that the oracle said, and sets something else against it" {
  readings = forecasts()
  for spoken in readings {
    current = Visit {
      day: :monday,
      trouble: troubles.all[0],
      companion: :odo,
      stain: spoken.sighting.stain,
    }

    for known in readings.filter(each => gist_of(each.meaning) != gist_of(spoken.meaning)) {
      said = objection(Challenge { visit: current, spoken, objection: belief_in(known) })
      (scoff, some(retort)) = said.cut('?') else panic("an objection opens with a question")
      expect gist(scoff).contradicts(gist(retort))
      expect not gist(scoff).contradicts(gist_of(spoken.meaning))
      expect not gist(retort).contradicts(gist_of(known.meaning))
    }
  }
}

test "every dissent differs from what the reader said, and has a counsel only if it needs one" {
  beliefs = forecasts().map(belief_in)
  for reader in beliefs {
    resolved = gist(resolution(reader))
    for neighbor in beliefs.filter(each => gist_of(each.source.meaning) != resolved) {
      heard = gist(dissent(neighbor, reader, latest_edition))
      expect heard.contradicts(resolved) and not heard.contradicts(gist_of(neighbor.source.meaning))
      expect (heard.counsel is not none) == (heard.weather == resolved.weather)
    }
  }
}

test "no two meanings in a reminder sound alike, and each has a counsel only if it needs one" {
  readings = forecasts()
  var rng = random.new(1)
  for _ in 0..200 {
    var past = List<Reading>()
    for next in rng.sample(readings, 1 + rng.below(4)) {
      if past.all(each => gist_of(each.meaning) != gist_of(next.meaning)) { past.push(next) }
    }

    items = precedent(:fork, past).split_text("‘").list()[1..].map(gist)
    expect items.size == past.size
    for i, item in items {
      expect items.count(other => item.contradicts(other)) == items.size - 1
      expect not item.contradicts(gist_of(past[i].meaning))
      expect (item.counsel is not none) == (items.count(other => other.weather == item.weather) > 1)
    }
  }
}

test "gossip has a counsel just when the hearer knew that sign by those words with another" {
  (readings, sightings) = (forecasts(), [sighting_of(:fork), sighting_of(:ring)])
  stances: List<Stance> = [:plain, :overruling, :withdrawn, :exception(:lies_in(:cap))]
  var lore = Lore(latest_edition), rng = random.new(each(0..10)), counseled = 0
  for day in Day.all {
    for given in rng.sample(readings, 3) {
      lore.record(Reading {
        ..given,
        client: Villager.all[rng.below(Villager.all.size)],
        sighting: sightings[rng.below(sightings.size)],
        stance: stances[rng.below(stances.size)],
      })
    }

    var before = copy lore
    talk.spread(edit lore, day, edit rng)
    for telling in lore.tellings_on(day) {
      news = lore.readings[telling.id]
      meant = gist_of(news.meaning)
      could_mistake = before.known_by(telling.hearer).any(known => {
        was = gist_of(known.meaning)
        known.sign() == news.sign() and was.weather == meant.weather and was != meant
      })

      heard = gist(gossip(telling, lore))
      expect heard == if could_mistake { meant } else { Gist { ..meant, counsel: none } }
      if could_mistake { counseled += 1 }
      before.tell(telling)
    }
  }

  expect 0 < counseled < lore.tellings.size
}
