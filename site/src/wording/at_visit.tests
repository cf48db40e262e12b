import random
import ../rules/lore { Lore, Telling }
import ../rules/rehearsal
import ../rules/samples { reading_for, sighting_of }
import ../rules/troubles
import ../rules/villager { Villager }
import ../rules/visit { Visit }
import ./listener { belief_in, forecasts, gist, gist_of }

test "the oracle is reminded of each meaning of a sign, once" {
  past = ["rain", "sun", "rain", "snow"].map(words => reading_for(:odo, sighting_of(:fork), words))
  expect precedent(:fork, past)
    == "So far you have said that a fork means ‘rain’, ‘sun’ and ‘snow’."
  expect precedent(:ring, past) == "You have never said what a ring means."
}

test "a villager says how they came to know a reading" {
  fork = sighting_of(:fork)
  var lore = Lore(latest_edition)
  lore.record(reading_for(:odo, fork, "rain", companion: :pip))
  lore.tell(Telling { day: :friday, teller: :pip, hearer: :wren, id: 0 })
  beliefs = Villager.all.filter_map(villager => lore.interpret(villager, fork))
  expect beliefs.map(belief => remark(belief)) == [
    "That’s a fork! On Monday you told me that it means ‘rain’.",
    "That’s a fork! Pip told me that it means ‘rain’.",
    "That’s a fork! On Monday I heard you tell Odo that it means ‘rain’.",
  ]
}

test "both cite a ruling between them as told to them, and nobody else knows of it" {
  var played = rehearsal.odo_against_wren()
  played.play(:judge(:uphold(:dissenter)))
  lore = played.tale.lore
  fork = sighting_of(:fork, part: each(:cap, :stem), others: each([], [Sign.island]))
  for villager in [Villager.odo, Villager.wren] {
    expect lore.interpret(villager, fork).map(belief => remark(belief))
      == "That’s a fork! On Wednesday you told me that it means ‘an open door’."
  }

  expect Villager.all.filter(villager => lore.knows(villager, lore.readings.size - 1))
    == [:odo, :wren]
}

test "every objection scoffs at something that the oracle said, and sets something else against it" {
  readings = forecasts()
  for spoken in readings {
    current = Visit {
      day: :monday,
      trouble: troubles.all[0],
      companion: :odo,
      stain: spoken.sighting.stain,
    }

    for known in readings.filter(each => gist_of(each.meaning) != gist_of(spoken.meaning)) {
      said = objection(Challenge { visit: current, spoken, objection: belief_in(known) })
      (scoff, some(retort)) = said.cut('?') else panic("an objection opens with a question")
      expect gist(scoff).contradicts(gist(retort))
      expect not gist(scoff).contradicts(gist_of(spoken.meaning))
      expect not gist(retort).contradicts(gist_of(known.meaning))
    }
  }
}

test "no two meanings in a reminder sound alike, and each has a counsel only if it needs one" {
  readings = forecasts()
  var rng = random.new(1)
  for _ in 0..200 {
    var past = List<Reading>()
    for next in rng.sample(readings, 1 + rng.below(4)) {
      if past.all(each => gist_of(each.meaning) != gist_of(next.meaning)) { past.push(next) }
    }

    items = precedent(:fork, past).split_text("‘").list()[1..].map(gist)
    expect items.size == past.size
    for i, item in items {
      expect items.count(other => item.contradicts(other)) == items.size - 1
      expect not item.contradicts(gist_of(past[i].meaning))
      expect (item.counsel is not none) == (items.count(other => other.weather == item.weather) > 1)
    }
  }
}
