// Stains and readings for the tests of several files.
import random
import ./meaning { Meaning }
import ./reading { Reading, Stance }
import ./sign { Sign }
import ./stain { Part, Sighting }
import ./villager { Villager }

// A stain with `sign` in the given part of the mushroom, and `others` anywhere.
pub fn sighting_of(sign: Sign, part: Part = :cap, others: [Sign] = []) -> Sighting {
  var rng = random.new(1)
  loop {
    grown = stain.grow([sign] + others, edit rng)
    if grown.marks.find_where(mark => mark.sign == sign and mark.spot.part == part) is some(index) {
      return Sighting { stain: grown, index }
    }
  }
}

pub fn reading_for(
  client: Villager,
  sighting: Sighting,
  words: Str,
  stance: Stance = :plain,
  companion: Villager? = none,
) -> Reading {
  meaning = Meaning { words, counsel: :bold }
  Reading { day: :monday, client, companion, sighting, circle: [], meaning, stance }
}
