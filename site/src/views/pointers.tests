// These read the words on each pointer from the canvas's pixels. Fonts differ between machines, so
// the lettering is matched against samples from elsewhere on the page.
import test_tabs { BrowserTab, css, wait }
import ../pictures { Picture }
import ../player { board, open_saved, slice, spot_of }
import ../rules/point { Point }
import ../rules/rehearsal { Rehearsal }
import ../rules/script { Script }

with test_tabs

// With just two pixels to each unit of a canvas, a word falls on them alike wherever it's painted.
fn open_sharp(script: Script, browser: Str) -> BrowserTab {
  tab = open_saved(script, browser: browser)
  tab.resize(1280, 800, pixel_ratio: 2.0)
  tab.reload()
  tab
}

// Which points of a tag are pale.
data Sample { words: Text, lettering: List<Bool> }

fn lettering_at(tab: BrowserTab, canvas: Str, center: Point, size: F64 = 1.0) -> List<Bool> {
  picture = Picture(tab, canvas)
  var pale = List<Bool>()
  for x in -24..24 {
    for y in -4..8 by 2 {
      place = center + Point(F64(x) + 0.25, F64(y) + 0.25) * size
      pale.push(picture.color_at(place).g > 170)
    }
  }

  pale
}

// `side` is -1 for a villager's pointer, and 1 for the oracle's.
fn lettering_by(tab: BrowserTab, sign: Str, side: F64) -> List<Bool> {
  spot = spot_of(tab, sign)
  offset = if spot.part == :cap { Point(0.0, 99.0) } else { Point(128.0, 0.0) }
  lettering_at(tab, board(), spot.center() + offset * side)
}

const names_on_map: List<(Text, Point)> = [
  ("Hesper", Point(190.0, 308.0)),
  ("Wren", Point(550.0, 304.0)),
  ("Odo", Point(114.0, 478.0)),
  ("Aldous", Point(376.0, 438.0)),
  ("Marta", Point(628.0, 474.0)),
  ("Tobias", Point(216.0, 654.0)),
  ("Pip", Point(526.0, 650.0)),
]

// The villagers' names are from the evening's map. The signs' are from Marta's first visit, where
// the oracle's pointer is the only one.
fn samples() -> List<Sample> {
  map = open_sharp(rehearsal.rainy_monday().script, "map")
  wait(6s)
  var found = names_on_map.map(((words, center)) => {
    Sample { words, lettering: lettering_at(map, css("#village"), center) }
  })

  var played = Rehearsal()
  played.tell(:odo, :fork, "rain", :wary)
  played.receive(:marta)
  hut = open_sharp(played.script, "hut")
  slice(hut)
  expect hut.count(css(".remark")) == 0
  for sign in ["moon", "fork", "serpent", "ring"] {
    hut.click(sign)
    found.push(Sample { words: "a {sign}", lettering: lettering_by(hut, sign, 1.0) })
  }

  found
}

// It's none unless one sample is far closer than any other.
fn read(lettering: [Bool], known: [Sample]) -> Text? {
  ranked =
    known.map(sample => (differences(lettering, sample.lettering), copy sample.words)).sorted()
  if ranked[0].0 * 2 < ranked[1].0 { copy ranked[0].1 } else { none }
}

fn differences(one: [Bool], other: [Bool]) -> Int {
  var count = 0
  for i, is_pale in one {
    if is_pale != other[i] { count += 1 }
  }

  count
}

test "each pointer is painted with the name of whoever points, and the oracle's with its sign" {
  set_time_limit(10m)
  known = samples()

  tab = open_sharp(rehearsal.hesper_objects().script, "tab")
  expect read(lettering_by(tab, "moon", -1.0), known) == "Hesper"
  expect read(lettering_by(tab, "moon", 1.0), known) == "a moon"

  // Two villagers point at different signs, and the oracle circles one of those.
  var played = rehearsal.rainy_tuesday()
  played.tell(:pip, :spiral, "a journey", :bold)
  played.receive(:aldous)
  busy = open_sharp(played.script, "busy")
  slice(busy)
  expect busy.texts(css(".remark")).map(line => line.cut('!').0)
    == ["Aldous: “That’s a fork", "Marta: “That’s a moon"]
  busy.click("fork")
  expect read(lettering_by(busy, "fork", -1.0), known) == "Aldous"
  expect read(lettering_by(busy, "moon", -1.0), known) == "Marta"
  expect read(lettering_by(busy, "fork", 1.0), known) == "a fork"
}

test "at a hearing, both names are at the mark, and are large enough to read in a window 320 wide" {
  set_time_limit(10m)
  known = samples()
  tab = open_sharp(rehearsal.odo_against_wren().script, "tab")
  tab.resize(each(1280, 320), 800, pixel_ratio: 2.0)
  fork = spot_of(tab, "fork").center()

  // Lettering of this size is over 13 pixels high on the narrowest board.
  size = 1.5
  expect 22.0 * size * Picture(tab, board()).scale > 13.0
  expect read(lettering_at(tab, board(), fork - Point(152.0, 0.0), size: size), known) == "Odo"
  expect read(lettering_at(tab, board(), fork + Point(152.0, 0.0), size: size), known) == "Wren"
}
