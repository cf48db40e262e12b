import ./rules/samples { reading_for, sighting_of }

test "an exception is always spoken of with its condition" {
  island = sighting_of(:island, part: :stem, others: [:moon])
  expect doctrine(reading_for(:odo, island, "rain")) == "an island means ‘rain’"
  expect doctrine(reading_for(:odo, island, "rain", stance: :exception(:lies_in(:stem))))
    == "an island means ‘rain’ when it lies in the stem"
  expect doctrine(reading_for(:odo, island, "rain", stance: :exception(:shares_with(:moon))))
    == "an island means ‘rain’ when it comes with a moon"
}

test "the oracle is reminded of each meaning of a sign, once" {
  past = ["rain", "sun", "rain", "snow"].map(words => reading_for(:odo, sighting_of(:fork), words))
  expect precedent(:fork, past)
    == "So far you have said that a fork means ‘rain’, ‘sun’ and ‘snow’."
  expect precedent(:ring, past) == "You have never said what a ring means."
}

test "a villager says how they came to know a reading" {
  fork = sighting_of(:fork)
  var village = lore.Lore()
  village.record(reading_for(:odo, fork, "rain", companion: :pip))
  village.tell(Telling { day: :friday, teller: :pip, hearer: :wren, id: 0 })
  beliefs = Villager.all.filter_map(villager => village.interpret(villager, fork))
  expect beliefs.map(belief => remark(belief)) == [
    "That’s a fork! On Monday you told me that it means ‘rain’.",
    "That’s a fork! Pip told me that it means ‘rain’.",
    "That’s a fork! On Monday I heard you tell Odo that it means ‘rain’.",
  ]
}
