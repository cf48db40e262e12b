import ./meaning { Counsel }
import ./rehearsal
import ./samples { reading_for, sighting_of }
import ./sign { Sign }

fn wary(words: Str) -> Meaning { Meaning { words, counsel: :wary } }

fn given(sign: Sign, words: Str, counsel: Counsel = :wary) -> Reading {
  reading_for(:odo, sighting_of(sign), words, counsel: counsel)
}

const flod = wary("flod")

test "a correction keeps its counsel, and is as it was typed even if only a capital changes" {
  spoken = [given(:fork, "flod"), given(:moon, "flod")]
  for typed in ["flood", "Flod", "flod!", "flod", "?", "é".repeat(40)] {
    expect mend(flod, typed, spoken) == wary(typed)
  }

  expect mend(flod, " a  rising\nflood ", spoken) == wary("a rising flood")
}

test "it has the limits of the usual form" {
  spoken = [given(:fork, "flod")]
  expect mend(flod, each("", "   ", "\u{200b}".repeat(41)), spoken) fails Refusal.blank
  expect mend(flod, "é".repeat(41), spoken) fails Refusal.too_long
}

test "two meanings of a sign can't be made the same, whichever of the slip's signs it is" {
  rival = given(each(Sign.fork, Sign.moon), "flood")
  spoken = [given(:ring, "flood"), given(:fork, "flod"), rival, given(:moon, "flod")]
  expect mend(flod, each("flood", "“Flood!”"), spoken) fails Refusal.already_given(_)
  expect mend(flod, "floods", spoken) == wary("floods")
}

test "the same words with other counsel are no rival" {
  spoken = [given(:fork, "flod"), given(:fork, "flood", counsel: :bold)]
  for typed in ["flood", "Flood", "A journey"] { expect mend(flod, typed, spoken) == wary(typed) }
}

test "a slip may become another sign's meaning or a suggested one, but only as that's spelled" {
  spoken = [given(:fork, "flod"), given(:moon, "flood")]
  (words, otherwise) = each(("flood", "Flood"), ("a coming storm", "a coming storm."))
  expect mend(flod, words, spoken) == wary(words)
  expect mend(flod, otherwise, spoken) fails Refusal.spelled_otherwise(wary(words))
}

test "meanings that an old tale kept apart by a full stop can be corrected, and stay apart" {
  spoken = [given(:moon, "rain"), given(:moon, "rain."), given(:moon, "snow")]
  for typed in ["Rain.", "rain!"] { expect mend(wary("rain."), typed, spoken) == wary(typed) }
  expect mend(wary("rain."), each("rain", "Rain"), spoken) fails Refusal.already_given(_)
  expect mend(wary("snow"), "rain!", spoken) fails Refusal.already_given(_)
}

test "words that are being challenged count, though they aren't on record yet" {
  var played = rehearsal.before_hesper(moon: "bunns")
  played.tell(:hesper, :moon, "buns", :generous)
  expect played.tale.scene is :challenge(_)
  bunns = Meaning { words: "bunns", counsel: :generous }
  expect mend(bunns, "buns", played.tale.spoken()) fails Refusal.already_given(_)
}
