// What a listener gathers from a sentence about the weather, for the tests of several scenes.
import ../rules/edition { latest_edition }
import ../rules/lore { Belief, Lore }
import ../rules/meaning { Counsel, Meaning }
import ../rules/reading { Reading }
import ../rules/samples { reading_for, sighting_of }

pub data Gist { weather: Text?, counsel: Counsel? }

pub fn gist(sentence: Str) -> Gist {
  heard = sentence.lower_ascii()
  weathers: List<Text> = ["rain", "snow"]
  Gist {
    weather: weathers.first_where(weather => heard.contains(weather)),
    counsel: Counsel.all.first_where(counsel => heard.contains(counsel.advice)),
  }
}

pub fn gist_of(meaning: Meaning) -> Gist { gist("{meaning.words}, so {meaning.counsel.advice}") }

pub fn Gist.contradicts(self, other: Gist) -> Bool {
  (@weather is not none and other.weather is not none and @weather != other.weather)
    or (@counsel is not none and other.counsel is not none and @counsel != other.counsel)
}

// A reading of a fork for each counsel, with snow and with several spellings of rain.
pub fn forecasts() -> List<Reading> {
  fork = sighting_of(:fork)
  ["heavy rain", "Heavy Rain", "heavy \u{a0}rain", "“heavy rain.”", "snow"].flat_map(words => {
    Counsel.all.map(counsel => reading_for(:odo, fork, words, counsel: counsel))
  })
}

pub fn belief_in(reading: Reading) -> Belief {
  var lore = Lore(latest_edition)
  lore.record(reading)
  lore.interpret(reading.client, reading.sighting) else panic("the client was there")
}
