import ./rules/samples { reading_for, sighting_of }

test "an exception is always spoken of with its condition" {
  island = sighting_of(:island, part: :stem, others: [:moon])
  expect doctrine(reading_for(:odo, island, "rain")) == "an island means ‘rain’"
  expect doctrine(reading_for(:odo, island, "rain", stance: :exception(:lies_in(:stem))))
    == "an island means ‘rain’ when it lies in the stem"
  expect doctrine(reading_for(:odo, island, "rain", stance: :exception(:shares_with(:moon))))
    == "an island means ‘rain’ when it comes with a moon"
}

test "the oracle is reminded of each meaning of a sign, once" {
  past = ["rain", "sun", "rain", "snow"].map(words => reading_for(:odo, sighting_of(:fork), words))
  expect precedent(:fork, past)
    == "So far you have said that a fork means ‘rain’, ‘sun’ and ‘snow’."
  expect precedent(:ring, past) == "You have never said what a ring means."
}
