import ./rules/meaning { Counsel }
import ./rules/samples { reading_for, sighting_of }
import ./rules/troubles
import ./rules/visit { Visit }

test "an exception is always spoken of with its condition" {
  island = sighting_of(:island, part: :stem, others: [:moon])
  expect doctrine(reading_for(:odo, island, "rain")) == "an island means ‘rain’"
  expect doctrine(reading_for(:odo, island, "rain", stance: :exception(:lies_in(:stem))))
    == "an island means ‘rain’ when it lies in the stem"
  expect doctrine(reading_for(:odo, island, "rain", stance: :exception(:shares_with(:moon))))
    == "an island means ‘rain’ when it comes with a moon"
}

test "the oracle is reminded of each meaning of a sign, once" {
  past = ["rain", "sun", "rain", "snow"].map(words => reading_for(:odo, sighting_of(:fork), words))
  expect precedent(:fork, past)
    == "So far you have said that a fork means ‘rain’, ‘sun’ and ‘snow’."
  expect precedent(:ring, past) == "You have never said what a ring means."
}

test "a villager says how they came to know a reading" {
  fork = sighting_of(:fork)
  var village = lore.Lore()
  village.record(reading_for(:odo, fork, "rain", companion: :pip))
  village.tell(Telling { day: :friday, teller: :pip, hearer: :wren, id: 0 })
  beliefs = Villager.all.filter_map(villager => village.interpret(villager, fork))
  expect beliefs.map(belief => remark(belief)) == [
    "That’s a fork! On Monday you told me that it means ‘rain’.",
    "That’s a fork! Pip told me that it means ‘rain’.",
    "That’s a fork! On Monday I heard you tell Odo that it means ‘rain’.",
  ]
}

// What a listener gathers from a sentence about the weather.
type Gist { weather: Text?, counsel: Counsel? }

fn gist(sentence: Str) -> Gist {
  heard = sentence.lower_ascii()
  weathers: List<Text> = ["rain", "snow"]
  Gist {
    weather: weathers.first_where(weather => heard.contains(weather)),
    counsel: Counsel.all.first_where(counsel => heard.contains(counsel.advice)),
  }
}

fn gist_of(meaning: Meaning) -> Gist { gist("{meaning.words}, so {meaning.counsel.advice}") }

fn Gist.contradicts(self, other: Gist) -> Bool {
  (@weather is not none and other.weather is not none and @weather != other.weather)
    or (@counsel is not none and other.counsel is not none and @counsel != other.counsel)
}

// A reading of a fork for each counsel, with snow and with several spellings of rain.
fn forecasts() -> List<Reading> {
  fork = sighting_of(:fork)
  ["heavy rain", "Heavy Rain", "heavy \u{a0}rain", "snow"].flat_map(words => {
    Counsel.all.map(counsel => reading_for(:odo, fork, words, counsel: counsel))
  })
}

fn belief_in(reading: Reading) -> Belief {
  var village = lore.Lore()
  village.record(reading)
  village.interpret(reading.client, reading.sighting) else panic("the client was there")
}

test "every objection scoffs at something that the oracle said, and sets something else against it" {
  readings = forecasts()
  for spoken in readings {
    current = Visit {
      day: :monday,
      trouble: troubles.all[0],
      companion: :odo,
      stain: spoken.sighting.stain,
    }

    for known in readings.filter(each => gist_of(each.meaning) != gist_of(spoken.meaning)) {
      said = objection(Challenge { visit: current, spoken, objection: belief_in(known) })
      (scoff, some(retort)) = said.cut('?') else panic("an objection opens with a question")
      expect gist(scoff).contradicts(gist(retort))
      expect not gist(scoff).contradicts(gist_of(spoken.meaning))
      expect not gist(retort).contradicts(gist_of(known.meaning))
    }
  }
}
