import ./edition { latest_edition }
import ./samples { reading_for, sighting_of }
import ./troubles

// Marta is the client.
fn visit_with(companion: Villager?, sighting: Sighting) -> Visit {
  Visit { day: :tuesday, trouble: troubles.all[0], companion, stain: sighting.stain }
}

test "a contradiction is caught only by someone in the room who knows better" {
  fork = sighting_of(:fork)
  var lore = Lore(latest_edition)
  lore.record(reading_for(:odo, fork, "rain"))
  sun = reading_for(:marta, fork, "sun")
  expect visit_with(:odo, fork).objection(lore, sun)?.holder == :odo
  expect visit_with(:pip, fork).objection(lore, sun) is none
  expect visit_with(none, fork).objection(lore, sun) is none
  expect visit_with(:odo, fork).objection(lore, reading_for(:marta, fork, "rain")) is none
}

test "the audience names different signs, and none that the stain lacks" {
  var lore = Lore(latest_edition)
  for sign in [Sign.moon, Sign.fork, Sign.ring] {
    lore.record(reading_for(:marta, sighting_of(sign), "rain", companion: :odo))
  }

  remarks = visit_with(:odo, sighting_of(:fork, others: [:ring, :cross])).remarks(lore)
  expect remarks.map(remark => remark.holder) == [:marta, :odo]
  expect remarks.map(remark => remark.sighting.sign().name).sorted() == ["fork", "ring"]
}

test "an excuse has to be true of this stain, and not of the one that's remembered" {
  var lore = Lore(latest_edition)
  lore.record(reading_for(:marta, sighting_of(:fork, others: [:ring, :cross]), "rain"))
  now = sighting_of(:fork, part: :stem, others: [:ring, :moon])
  (visit, spoken) = (visit_with(none, now), reading_for(:marta, now, "sun"))
  objection = visit.objection(lore, spoken) else panic("Marta was told otherwise")
  challenge = Challenge { visit, spoken, objection }
  expect challenge.excuses() == [:lies_in(:stem), :shares_with(:moon)]
  expect challenge.settle(:excuse(:shares_with(:moon)))?.stance == :exception(:shares_with(:moon))
  expect challenge.settle(:excuse(:shares_with(:ring))) is none
  expect challenge.settle(:excuse(:shares_with(:spiral))) is none
}
