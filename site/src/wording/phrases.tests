import ../rules/samples { reading_for, sighting_of }

test "an exception is always spoken of with its condition" {
  island = sighting_of(:island, part: :stem, others: [:moon])
  expect sign_means(reading_for(:odo, island, "rain")) == "an island means ‘rain’"
  expect sign_means(reading_for(:odo, island, "rain", stance: :exception(:lies_in(:stem))))
    == "an island means ‘rain’ when it lies in the stem"
  expect sign_means(reading_for(:odo, island, "rain", stance: :exception(:shares_with(:moon))))
    == "an island means ‘rain’ when it comes with a moon"
}
