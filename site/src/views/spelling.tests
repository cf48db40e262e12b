import json
import test_tabs { BrowserTab, css, open_tab, wait }
import ../player { make_move, open_saved, press_onward }
import ../rules/rehearsal { Rehearsal }
import ../rules/script { Script }
import ../rules/sign { Sign }
import ../saves

with test_tabs

const flod = "a rising flod"
const flood = "a rising flood"

// Odo has just been told that the fork means ‘a rising flod’.
fn slip_made() -> Rehearsal {
  var played = Rehearsal()
  played.tell(:odo, :fork, flod, :wary)
  played
}

fn open_handbook(script: Script) -> BrowserTab {
  tab = open_saved(script)
  tab.set_reduced_motion(true)
  tab.click("Handbook")
  tab
}

// The pauses keep the page from ignoring a double press.
fn open_field(tab: BrowserTab, chapter: Str = "The Fork") {
  wait(1s)
  tab.click(css("[aria-label='{chapter}'] li:first-child button", text: "Correct the spelling"))
  wait(1s)
}

fn correct(tab: BrowserTab, words: Str = flood, chapter: Str = "The Fork") {
  open_field(tab, chapter: chapter)
  tab.type("Spelling", words)
  tab.click("Save")
}

fn meanings(tab: BrowserTab) -> List<Text> { tab.texts(css(".chapter h4")) }

test "a corrected meaning is in the handbook, the scene, the reminder and the form, also after a reload" {
  set_time_limit(2m)
  tab = open_handbook(slip_made().script)
  open_field(tab)
  expect tab.value("Spelling") == flod and tab.is_focused("Spelling")
  tab.type("Spelling", flood)
  tab.click("Save")
  if each(false, true) {
    tab.reload()
    tab.click("Handbook")
  }

  expect tab.texts(css(".chapter li")) == [
    "It means ‘a rising flood’ so be wary Told to Odo on Monday. Known to Odo. Correct the spelling",
  ]
  tab.click("Close")
  expect tab.texts(css(".declaration"))
    == ["You declare that a fork means ‘a rising flood’, and that Odo must be wary."]
  expect tab.has_text(css(".consequence"), "It goes badly")

  for _ in 0..2 { press_onward(tab) }
  tab.click("fork")
  expect tab.texts(css(".precedent"))
    == ["So far you have said that a fork means ‘a rising flood’."]
  expect tab.texts(css("[aria-label='be wary'] button"))
    == ["a coming storm", "a false friend", flood]
}

test "a hearing still waits after a correction, and has the new spelling" {
  set_time_limit(2m)
  tab = open_handbook(rehearsal.odo_against_wren(fork: flod).script)
  expect tab.texts(css("li:has(.spelling) h4")) == ["‘a rising flod’ so be wary"]
  expect meanings(tab).size == 7
  correct(tab)
  tab.click("Close")
  expect tab.texts(css(".remark"))[0]
    == "Odo: “That’s a fork! On Monday you told me that it means ‘a rising flood’, so one must be wary.”"
  expect tab.texts(css(".answers button", showing: "Odo")) == [
    "Uphold Odo “It means ‘a rising flood’, so one must be wary.”",
    "Draw a distinction for Odo “It means ‘a rising flood’ when it comes with an island.”",
  ]
}

test "a slip can be corrected in the finished handbook, which prints no button or field" {
  set_time_limit(2m)
  tab = open_saved(rehearsal.unheeding_until(tale => tale.scene is :handbook, fork: flod).script)
  before = tab.screen()
  expect before.contains("flod")
  correct(tab)
  expect tab.screen() == before.replace("flod", "flood")
  expect tab.texts(css("li:has(.spelling) .learners"))
    == ["Known to Marta, Odo, Tobias, Hesper, Aldous and Pip."]
  expect tab.count(css(".quarrels li")) == 3
  expect tab.texts(css(".quarrels li:first-child p"))[1]
    == "Odo held that it means ‘a rising flood’, so one must be wary."
  expect tab.texts(css("dl div"))
    == ["Fortunes told 13", "Contradictions 6", "Decided without you 8", "Happy endings 7 of 21"]

  is_open = each(false, true)
  if is_open { open_field(tab) }
  controls: List<Text> = if is_open {
    ["Spelling", "Save", "Cancel"]
  } else {
    ["Correct the spelling"]
  }

  expect controls.all(label => tab.is_visible(label))
  tab.set_printing(true)
  expect not controls.any(label => tab.is_visible(label))
  expect meanings(tab)[0] == "‘a rising flood’ so be wary"
}

test "a correction reaches every sign with that meaning, but not the same words with other counsel" {
  set_time_limit(2m)
  var played = slip_made()
  played.tell(:marta, :moon, flod, :wary)
  played.tell(:wren, :spiral, flod, :bold)
  tab = open_handbook(played.script)
  correct(tab)
  expect tab.texts(css(".chapter :is(h3, h4)")) == [
    "The Fork",
    "‘a rising flood’ so be wary",
    "The Moon",
    "‘a rising flood’ so be wary",
    "The Spiral",
    "‘a rising flod’ so be bold",
  ]
}

test "a slip that becomes another sign's meaning is one with it from then on" {
  set_time_limit(2m)
  var played = slip_made()
  played.tell(:marta, :moon, "a rising tide", :wary)
  tab = open_handbook(played.script)
  for words in ["a rising tide", flood] {
    correct(tab, words: words)
    expect tab.texts(css(".chapter :is(h3, h4)"))
      == ["The Fork", "‘{words}’ so be wary", "The Moon", "‘{words}’ so be wary"]
  }
}

test "a meaning can be corrected again, is shown as it was typed, and is then the one that's repeated" {
  set_time_limit(2m)
  tab = open_handbook(slip_made().script)
  correct(tab)
  correct(tab, words: "A Rising Flood!")
  expect meanings(tab) == ["‘A Rising Flood!’ so be wary"]
  tab.click("Close")
  for _ in 0..2 { press_onward(tab) }
  tab.click("fork")
  tab.type("It means", flood)
  tab.type("Counsel", "be wary")
  for label in ["Pronounce it", "Handbook"] { tab.click(label) }
  expect tab.texts(css(".chapter :is(h4, .occasion)"))
    == ["‘A Rising Flood!’ so be wary", "Told to Odo on Monday.", "Told to Marta on Monday."]
}

test "a correction that's refused says why, and neither that nor a canceled one changes anything" {
  set_time_limit(5m)
  var played = slip_made()
  played.tell(:marta, :fork, flood, :wary)
  tab = open_handbook(played.script)
  tab.resize(320, 568)
  (screen, save) = (tab.screen(), saves.text_in(tab))
  open_field(tab)
  for (words, why) in [
    ("   ", "A meaning needs words."),
    ("w".repeat(41)[..], "A meaning can have at most 40 characters."),
    (
      "A rising flood.",
      "You have also said that a fork means ‘a rising flood’, so one must be wary. Two meanings of one sign have to differ.",
    ),
    (
      "A coming storm",
      "There is already a meaning ‘a coming storm’. Spell it just so, or choose other words.",
    ),
  ] {
    tab.type("Spelling", words)
    tab.click("Save")
    expect tab.texts(css(".spelling [role=alert]")) == [why]
    expect is_in_sight(tab, css(".spelling [role=alert]"))
    expect tab.value("Spelling") == words and saves.text_in(tab) == save
  }

  tab.type("Spelling", "a goat")
  if each(false, true) { tab.click("Cancel") } else { tab.press("escape") }
  expect tab.screen() == screen and saves.text_in(tab) == save
  open_field(tab)
  expect tab.value("Spelling") == flod
  tab.reload()
  tab.click("Handbook")
  expect tab.screen() == screen
}

test "a meaning can't be corrected to the words that are being challenged" {
  set_time_limit(2m)
  var played = rehearsal.before_hesper(moon: "rain")
  played.tell(:hesper, :moon, "snow", :generous)
  objection = "Hesper objects “‘snow’? But that’s a moon! Marta told me that it means ‘rain’.”"
  tab = open_saved(played.script)
  expect tab.texts(css(".objection")) == [objection]

  tab.click("Handbook")
  correct(tab, words: "snow", chapter: "The Moon")
  expect tab.texts(css(".spelling [role=alert]")) == [
    "You have also said that a moon means ‘snow’, so one must be generous. Two meanings of one sign have to differ.",
  ]
  expect tab.texts(css("[aria-label='The Moon'] h4")) == ["‘rain’ so be generous"]
  tab.click("Close")
  expect tab.texts(css(".objection")) == [objection]
}

test "a correction takes 40 emoji, where the usual form stops at 20" {
  set_time_limit(2m)
  var played = Rehearsal()
  played.receive(:odo)
  tab = open_saved(played.script)
  player.tell(tab, "fork", "🌊".repeat(21), :bold)
  expect tab.texts(css(".declaration"))
    == ["You declare that a fork means ‘{"🌊".repeat(20)}’, and that Odo must be bold."]

  tab.click("Handbook")
  for (count, refusals) in [
    (40, List<Text>()),
    (41, ["A meaning can have at most 40 characters."]),
  ] {
    correct(tab, words: "🌊".repeat(count))
    expect tab.texts(css(".spelling [role=alert]")) == refusals
    expect meanings(tab) == ["‘{"🌊".repeat(40)}’ so be bold"]
  }
}

fn is_in_sight(tab: BrowserTab, target: Str) -> Bool {
  (box, page) = (tab.bounding_box(target), tab.bounding_box(css("dialog")))
  page.y <= box.y and box.y + box.height <= page.y + page.height
}

test "a slip can be corrected on a narrow phone, with the keyboard alone" {
  set_time_limit(2m)
  words = each("a rising flood that drowns every turnip.", "W".repeat(40)[..])
  tab = open_saved(slip_made().script)
  tab.resize(320, 568)
  tab.press_in("Handbook", "enter")
  for key in ["tab", "enter"] { tab.press(key) }
  expect tab.is_focused("Spelling")
  tab.type("Spelling", words)
  for part in ["html", "dialog", "textarea"] { expect not tab.overflows_horizontally(css(part)) }
  expect is_in_sight(tab, css(".spelling form"))
  if each(false, true) { tab.press("tab") }
  tab.press("enter")
  expect meanings(tab) == ["‘{words}’ so be wary"] and tab.is_focused("Correct the spelling")
  for part in ["html", "dialog", "h4"] { expect not tab.overflows_horizontally(css(part)) }
}

test "a tale of an earlier edition can be corrected, and keeps to its own rules" {
  set_time_limit(2m)
  script = Script { ..rehearsal.wren_dissents(fork: flod).script, edition: each(:first, :second) }
  tab = open_saved(script)
  tab.set_reduced_motion(true)
  press_onward(tab)
  tab.click("Handbook")
  correct(tab)
  tab.click("Close")
  expect tab.texts(css(".remark"))[0]
    == "Odo: “That’s a fork! On Monday the oracle told me that it means ‘a rising flood’. So I must be wary.”"
  make_move(tab, :go_on)
  expect tab.texts(css(".opening h2")) == ["Tobias the ferryman"]
  expect tab.has_text(css(".plea"), "river")
}

test "a meaning that's waiting in the form takes its new spelling, and other words there are kept" {
  set_time_limit(2m)
  (typed, counsel, kept) = each(
    (flod, "be wary", flood),
    ("A rising flod.", "be wary", flood),
    (flod, "be bold", flod),
    ("a rising fl", "be wary", "a rising fl"),
  )
  var played = slip_made()
  played.receive(:marta)
  tab = open_saved(played.script)
  player.slice(tab)
  tab.click("fork")
  tab.type("It means", typed)
  tab.type("Counsel", counsel)
  tab.click("Handbook")
  correct(tab)
  tab.click("Close")
  expect tab.value("It means") == kept
  tab.click("Pronounce it")
  expect tab.texts(css(".declaration"))
    == ["You declare that a fork means ‘{kept}’, and that Marta must {counsel}."]
}

test "so does a meaning that's waiting to be given at a hearing, and then the ruling can be corrected" {
  set_time_limit(2m)
  tab = open_saved(rehearsal.odo_against_wren(fork: flod).script)
  tab.click(css(".answers button", showing: "Give your own meaning"))
  wait(1s)
  for label in [flod, "Handbook"] { tab.click(label) }
  correct(tab)
  for label in ["Close", "Pronounce it", "Handbook"] { tab.click(label) }
  expect tab.texts(css(".ending"))
    == ["The oracle gave a meaning of their own: ‘a rising flood’, so one must be wary."]
  correct(tab, words: "a high tide")
  expect tab.texts(css(".ending"))
    == ["The oracle gave a meaning of their own: ‘a high tide’, so one must be wary."]
}

test "a field that's open under another sign takes the new spelling too" {
  set_time_limit(2m)
  var played = slip_made()
  played.tell(:marta, :moon, flod, :wary)
  tab = open_handbook(played.script)
  for chapter in ["The Moon", "The Fork"] { open_field(tab, chapter: chapter) }
  tab.type(css("[aria-label='The Fork'] textarea"), flood)
  tab.press("enter")
  expect tab.value("Spelling") == flood and tab.is_focused("Correct the spelling")
}

test "a slip that becomes a suggested meaning is that meaning, and has no button" {
  set_time_limit(2m)
  tab = open_handbook(slip_made().script)
  correct(tab, words: "a coming storm")
  expect meanings(tab) == ["‘a coming storm’ so be wary"] and tab.count(css(".spelling")) == 0
  expect tab.is_focused(css(".chapter li"))
}

test "another tab takes up a correction, and keeps its half-made reading" {
  set_time_limit(2m)
  var played = slip_made()
  played.receive(:marta)
  tab = open_saved(played.script)
  player.slice(tab)
  for label in ["fork", flod] { tab.click(label) }
  other = open_tab("/")
  other.click("Handbook")
  correct(other)
  expect tab.texts(css(".precedent"))
    == ["So far you have said that a fork means ‘a rising flood’."]
  tab.click("Pronounce it")
  expect other.texts(css(".chapter :is(h4, .occasion)"))
    == ["‘a rising flood’ so be wary", "Told to Odo on Monday.", "Told to Marta on Monday."]
}

test "a tab that slept through a correction doesn't bring the slip back" {
  set_time_limit(2m)
  tab = open_saved(slip_made().script)
  var elsewhere = Rehearsal()
  elsewhere.tell(:odo, :fork, flood, :wary)
  saves.write(tab, elsewhere.script, is_heard: false)
  press_onward(tab)
  expect saves.text_in(tab) == json.encode(elsewhere.script)
  expect tab.has_text(css(".declaration"), "‘a rising flood’")
}

test "a tab that has fallen behind says so, and then corrects the tale as it now stands" {
  set_time_limit(2m)
  var played = slip_made()
  tab = open_handbook(played.script)
  played.tell(:marta, :moon, flod, :wary)
  saves.write(tab, played.script, is_heard: false)
  correct(tab)
  expect tab.texts(css(".spelling [role=alert]"))
    == ["The tale had moved on in another tab. Look it over, and save again."]
  expect saves.text_in(tab) == json.encode(played.script)
  expect meanings(tab) == ["‘a rising flod’ so be wary", "‘a rising flod’ so be wary"]

  tab.click("Save")
  expect saves.text_in(tab) == json.encode(played.script).replace("flod", "flood")
}

test "a correction that can't be saved is shown, and the page says that it's unsaved" {
  set_time_limit(2m)
  tab = open_handbook(slip_made().script)
  tab.set_storage_full(true)
  correct(tab)
  expect meanings(tab) == ["‘a rising flood’ so be wary"]
  expect tab.is_visible("Your changes couldn't be saved on this device.")

  tab.set_storage_full(false)
  tab.click("Close")
  press_onward(tab)
  tab.reload()
  tab.click("Handbook")
  expect meanings(tab) == ["‘a rising flood’ so be wary"]
}

test "a tale whose words differ by more than a correction is another tale, with a fresh mushroom" {
  set_time_limit(2m)
  (sign, is_correction) = each((Sign.moon, true), (Sign.fork, false))
  scripts = [flood, flod].map(words => {
    var played = slip_made()
    played.tell(:marta, sign, words, :wary)
    played.receive(:wren)
    played.script
  })

  tab = open_saved(scripts[0])
  player.slice(tab)
  saves.write(tab, scripts[1])
  expect tab.is_visible("Slice the mushroom") == not is_correction
}

test "the evening's gossip and an objection change in nothing but the spelling" {
  set_time_limit(2m)
  var played = slip_made()
  played.tell(:marta, :moon, "bunns", :generous)
  played.tell(:wren, :fork, "an open door", :bold)
  played.play(:go_on)
  is_evening = each(true, false)
  if not is_evening {
    played.tell(:tobias, :island, "a slow ripening", :patient)
    played.tell(:hesper, :moon, "pears", :generous)
  }

  tab = open_saved(played.script)
  before = tab.texts(css("main"))[0]
  expect tab.texts(css(".telling, .objection")).any(line => line.contains("‘bunns’"))
  tab.click("Handbook")
  correct(tab, words: "buns", chapter: "The Moon")
  tab.click("Close")
  expect tab.texts(css("main")) == [before.replace("bunns", "buns")]
}
