import ./edition { latest_edition }
import ./notes { is_news, lesson_in }
import ./reading { Reading, Stance }
import ./samples { reading_for, sighting_of }

test "gossip carries a reading to everyone in time, unless it was taken back" {
  var lore = Lore(latest_edition), rng = random.new(each(0..5))
  lore.record(reading_for(:odo, sighting_of(:fork), "frogs", stance: :withdrawn))
  lore.record(reading_for(:odo, sighting_of(:fork), "rain"))
  spread(edit lore, :monday, edit rng)
  expect lore.tellings.size is 3 | 4

  for _ in 0..20 { spread(edit lore, :tuesday, edit rng) }

  expect lore.tellings.size == 6 and Villager.all.all(villager => lore.knows(villager, 1))
  expect Villager.all.filter(villager => lore.knows(villager, 0)) == [:odo]
}

test "someone who knows only an exception slices until it holds" {
  var lore = Lore(latest_edition), rng = random.new(each(0..5))
  fork = sighting_of(:fork, others: [:moon])
  lore.record(reading_for(:odo, fork, "rain", stance: :exception(:shares_with(:moon))))
  belief = read_alone(:odo, lore, edit rng) else panic("Odo knows a reading")
  expect belief.sighting.sign() == :fork and belief.sighting.stain.has(:moon)
  expect read_alone(:pip, lore, edit rng) is none
}

test "a neighbor dissents only after hearing something different" {
  var lore = Lore(latest_edition), rng = random.new(1)
  lore.record(reading_for(:odo, sighting_of(:fork), "rain", companion: :marta))
  belief = read_alone(:odo, lore, edit rng) else panic("Odo knows a reading")
  expect dissent(belief, lore) is none
  lore.record(reading_for(:pip, sighting_of(:fork), "sun"))
  expect dissent(belief, lore)?.holder == :pip
}

// The fork is overruled to each of these meanings in turn, and the village talks itself out.
fn after_overrulings(overrulings: [(Villager, Str)], seed: Int) -> Lore {
  var lore = Lore(latest_edition), rng = random.new(seed)
  for (client, words) in overrulings {
    lore.record(reading_for(client, sighting_of(:fork), words, stance: :overruling))
  }

  for _ in 0..10 {
    for day in Day.all { spread(edit lore, day, edit rng) }
  }

  lore
}

test "an overruling that's repeated after another is told, once, to someone who knew both" {
  lore = after_overrulings([(:odo, "rain"), (:odo, "snow"), (:wren, "rain")], each(0..20))
  expect lore.tellings.filter(told => told.hearer == :odo).map(told => told.id) == [2]
  for villager in Villager.all {
    expect lore.interpret(villager, sighting_of(:fork))?.source.meaning.words == "rain"
  }
}

test "an overruling that's repeated with nothing between is old news, whichever was heard" {
  lore = after_overrulings([(:odo, "rain"), (:wren, "rain")], each(0..20))
  expect not lore.knows(:odo, 1) and not lore.knows(:wren, 0)
  expect lore.tellings.size == 5
}

// Most are rulings on the fork, so that one often comes back after another.
fn kinds_of_reading() -> List<Reading> {
  fork = sighting_of(:fork, others: [:moon])
  (in_cap, with_moon) = (Stance.exception(:lies_in(:cap)), Stance.exception(:shares_with(:moon)))
  [
    reading_for(:wren, fork, "rain", stance: :overruling),
    reading_for(:wren, fork, "rain", stance: :overruling, counsel: :wary),
    reading_for(:wren, fork, "snow", stance: :overruling),
    reading_for(:wren, fork, "rain", stance: in_cap),
    reading_for(:wren, fork, "rain", stance: with_moon),
    reading_for(:wren, fork, "rain"),
    reading_for(:wren, fork, "snow"),
    reading_for(:wren, fork, "snow", stance: :withdrawn),
    reading_for(:wren, sighting_of(:ring), "snow", stance: :overruling),
  ]
}

test "whatever a villager knows, and however they learned it, they can be told just what's news" {
  set_time_limit(120s)
  kinds = kinds_of_reading()
  var rng = random.new(1)
  for _ in 0..2000 {
    in_play = rng.sample(kinds, 3)
    var lore = Lore(latest_edition), known = List<Int>()
    for id in 0..6 {
      companion = if rng.chance(0.3) { some(Villager.odo) } else { none }
      lore.record(Reading { ..in_play[rng.below(in_play.size)], companion })
      if rng.chance(0.3) {
        lore.tell(Telling { day: :monday, teller: :wren, hearer: :odo, id })
      }

      if lore.knows(:odo, id) { known.push(id) }
    }

    said = lore.readings.map(lesson_in)
    expect news_for(:odo, lore, :tuesday).map(telling => telling.id)
      == [0, 1, 2, 3, 4, 5].filter(id => is_news(said, id, known))
  }
}
