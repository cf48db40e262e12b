import ./edition { latest_edition }
import ./samples { reading_for, sighting_of }

fn lore_of(readings: [Reading]) -> Lore {
  var lore = Lore(latest_edition)
  for reading in readings { lore.record(reading) }

  lore
}

fn Lore.words(self, villager: Villager, sighting: Sighting) -> Text? {
  @interpret(villager, sighting).map(belief => copy belief.source.meaning.words)
}

fn Lore.pass_on(edit self, teller: Villager, hearer: Villager, id: Int) {
  @tell(Telling { day: :monday, teller, hearer, id })
}

test "only those who were there can read a sign, and only that sign" {
  fork = sighting_of(:fork)
  lore = lore_of([reading_for(:odo, fork, "rain", companion: :pip)])
  expect Villager.all.filter(villager => lore.words(villager, fork) == "rain") == [:odo, :pip]
  expect lore.words(:odo, sighting_of(:ring)) is none
}

test "a reading passes from mouth to mouth, but not from someone who never heard it" {
  fork = sighting_of(:fork)
  var lore = lore_of([reading_for(:odo, fork, "rain")])
  lore.pass_on(:wren, :pip, 0)
  lore.pass_on(:odo, :pip, 1)
  expect lore.words(:pip, fork) is none

  lore.pass_on(:odo, :wren, 0)
  lore.pass_on(:wren, :pip, 0)
  lore.pass_on(:pip, :odo, 0)
  expect lore.words(:pip, fork) == "rain"
  expect lore.interpret(:pip, fork)?.teller == :wren
  expect lore.tellings.size == 2
}

test "a villager believes their own ears before hearsay, and the older of two alike" {
  fork = sighting_of(:fork)
  var lore = lore_of([
    reading_for(:odo, fork, "rain"),
    reading_for(:pip, fork, "sun"),
    reading_for(:pip, fork, "snow"),
  ])
  lore.pass_on(:odo, :pip, 0)
  lore.pass_on(:pip, :wren, 1)
  lore.pass_on(:odo, :wren, 0)
  expect lore.words(:pip, fork) == "sun"
  expect lore.words(:wren, fork) == "rain"
}

test "an exception counts only where its condition holds, and only to those who know it" {
  lore = lore_of([
    reading_for(:odo, sighting_of(:fork), "rain", companion: :pip),
    reading_for(:odo, sighting_of(:fork, part: :stem), "sun", stance: :exception(:lies_in(:stem))),
    reading_for(
      :odo,
      sighting_of(:fork, others: [:moon]),
      "snow",
      stance: :exception(:shares_with(:moon)),
    ),
  ])
  expect lore.words(:odo, sighting_of(:fork)) == "rain"
  expect lore.words(:odo, sighting_of(:fork, part: :stem)) == "sun"
  expect lore.words(:odo, sighting_of(:fork, others: [:moon])) == "snow"
  expect lore.words(:pip, sighting_of(:fork, part: :stem)) == "rain"
}

test "the latest overruling stands, and what was taken back never counts" {
  fork = sighting_of(:fork)
  lore = lore_of([
    reading_for(:odo, fork, "rain"),
    reading_for(:odo, fork, "sun", stance: :overruling),
    reading_for(:odo, fork, "snow", stance: :overruling),
    reading_for(:odo, fork, "frogs", stance: :withdrawn, companion: :pip),
  ])
  expect lore.words(:odo, fork) == "snow"
  expect lore.words(:pip, fork) is none
}
