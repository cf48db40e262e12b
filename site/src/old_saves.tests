// Tales as the page's earlier editions saved them. They're spelled out, so that they stay as they
// were whatever becomes of the code, and what's expected of them is what that page showed.
import json
import test_tabs { BrowserTab, css, wait }
import ./player { open_saved, open_stored, slice }
import ./rules/meaning { Counsel }
import ./rules/script { Script }
import ./saves

with test_tabs

// The oracle has just given way to Marta, who cited an exception.
const gave_way = [
  `{"seed":11,"moves":["go_on"`,
  `{"pronounce":{"index":0,"circle":[],"meaning":{"words":"a coming storm","counsel":"wary"}}}`,
  `"go_on"`,
  `{"pronounce":{"index":0,"circle":[],"meaning":{"words":"plenty to share","counsel":"generous"}}}`,
  `"go_on"`,
  `{"pronounce":{"index":3,"circle":[],"meaning":{"words":"an open door","counsel":"bold"}}}`,
  `"go_on","go_on"`,
  `{"pronounce":{"index":0,"circle":[],"meaning":{"words":"a slow ripening","counsel":"patient"}}}`,
  `"go_on"`,
  `{"pronounce":{"index":0,"circle":[],"meaning":{"words":"a slow ripening","counsel":"patient"}}}`,
  `{"answer":{"excuse":{"shares_with":"island"}}},"go_on"`,
  `{"pronounce":{"index":0,"circle":[],"meaning":{"words":"a journey","counsel":"bold"}}}`,
  `"go_on","go_on"`,
  `{"pronounce":{"index":1,"circle":[],"meaning":{"words":"a false friend","counsel":"wary"}}}`,
  `{"answer":"concede"}]}`,
].join(",")

test "an old tale in which giving way dropped a condition stands as it was, and can be played on" {
  set_time_limit(2m)
  tab = open_stored(gave_way)
  expect tab.texts(css(".declaration"))
    == ["You declare that a moon means ‘a slow ripening’, and that Aldous must be patient."]

  tab.click("Go on")
  tab.reload()
  tab.click("Watch through the window")
  wait(5s)
  expect tab.texts(css(".remark")) == [
    "Odo: “That’s a fork! On Monday the oracle told me that it means ‘a coming storm’. So I must be wary.”",
    "Wren: “No, no. On Monday the oracle told me that it means ‘an open door’!”",
  ]

  tab.click("Handbook")
  expect tab.texts(css("[aria-label='The Moon'] .occasion")) == [
    "Told to Marta on Monday.",
    "Told to Hesper on Tuesday, but only when it comes with an island.",
    "Told to Aldous on Wednesday.",
    "Told to Aldous on Wednesday, and hastily taken back.",
  ]
}

// It's Wednesday evening, and a ruling has been repeated after another.
const ruled_again = [
  `{"seed":122,"moves":["go_on"`,
  `{"pronounce":{"index":0,"circle":[],"meaning":{"words":"rain","counsel":"wary"}}},"go_on"`,
  `{"pronounce":{"index":2,"circle":[],"meaning":{"words":"snow","counsel":"wary"}}},"go_on"`,
  `{"pronounce":{"index":0,"circle":[],"meaning":{"words":"snow","counsel":"wary"}}},"go_on"`,
  `"go_on"`,
  `{"pronounce":{"index":1,"circle":[],"meaning":{"words":"rain","counsel":"wary"}}}`,
  `{"answer":"overrule"},"go_on"`,
  `{"pronounce":{"index":3,"circle":[],"meaning":{"words":"snow","counsel":"wary"}}}`,
  `{"answer":{"excuse":{"lies_in":"stem"}}},"go_on"`,
  `{"pronounce":{"index":1,"circle":[],"meaning":{"words":"snow","counsel":"wary"}}}`,
  `{"answer":"overrule"},"go_on","go_on"`,
  `{"pronounce":{"index":0,"circle":[],"meaning":{"words":"rain","counsel":"wary"}}}`,
  `{"answer":"overrule"},"go_on","go_on"`,
  `{"pronounce":{"index":1,"circle":[],"meaning":{"words":"rain","counsel":"wary"}}},"go_on"]}`,
].join(",")

test "an old tale keeps its gossip, though a repeated ruling would now be news" {
  set_time_limit(2m)
  tonight = open_stored(ruled_again).texts(css(".telling"))
  expect tonight == [
    "Halfway over the river, Tobias tells Wren that a ring means ‘snow’.",
    "Through the hedge, Wren tells Marta that a ring means ‘snow’.",
    "In strictest confidence, Aldous tells Pip that a ring means ‘snow’.",
    "From up a tree, Pip tells Tobias that a ring means ‘rain’.",
  ]

  afresh = Script { ..json.decode<Script>(ruled_again), edition: :second }
  expect open_saved(afresh, browser: "another").texts(css(".telling")) != tonight
}

// Odo was told ‘rain’ and Wren ‘rain.’, with different counsels. Marta was told ‘rain’ too, and
// Hesper objected to ‘Rain.’ with the same counsel. It's Wednesday, and Odo is at home.
const punctuated = [
  `{"seed":11,"moves":["go_on"`,
  `{"pronounce":{"index":0,"circle":[],"meaning":{"words":"rain","counsel":"wary"}}},"go_on"`,
  `{"pronounce":{"index":0,"circle":[],"meaning":{"words":"rain","counsel":"generous"}}},"go_on"`,
  `{"pronounce":{"index":3,"circle":[],"meaning":{"words":"rain.","counsel":"bold"}}},"go_on"`,
  `"go_on"`,
  `{"pronounce":{"index":0,"circle":[],"meaning":{"words":"pears","counsel":"patient"}}},"go_on"`,
  `{"pronounce":{"index":0,"circle":[],"meaning":{"words":"Rain.","counsel":"generous"}}}`,
  `{"answer":{"excuse":{"shares_with":"island"}}},"go_on"`,
  `{"pronounce":{"index":0,"circle":[],"meaning":{"words":"a trip","counsel":"bold"}}},"go_on"`,
  `"go_on"`,
  `{"pronounce":{"index":1,"circle":[],"meaning":{"words":"Rain.","counsel":"generous"}}},"go_on"]}`,
].join(",")

fn open_after(saved: Str, moves: Size) -> BrowserTab {
  script = json.decode<Script>(saved)
  open_saved(Script { ..script, moves: script.moves[..moves] }, browser: "earlier")
}

test "an old tale in which a full stop set meanings apart keeps its gossip, dissent and handbook" {
  set_time_limit(2m)
  expect open_after(punctuated, 7).texts(css(".telling"))[2]
    == "Through the hedge, Wren tells Odo that a fork means ‘rain.’."

  tab = open_stored(punctuated)
  tab.click("Watch through the window")
  wait(5s)
  expect tab.texts(css(".remark"))[1]
    == "Wren: “No, no. On Monday the oracle told me that it means ‘rain.’!”"
  tab.click("Handbook")
  expect tab.texts(css("[aria-label='The Moon'] h4"))
    == ["‘rain’ so be generous", "‘Rain.’ so be generous"]
}

test "in that tale, the oracle can still repeat either meaning, and Marta knows which is hers" {
  set_time_limit(2m)
  (words, objections) = each(("Rain.", 0), ("rain", 1))
  tab = open_after(punctuated, 16)
  slice(tab)
  tab.click("moon")
  tab.click(css("[aria-label='be generous'] button", text: words))
  tab.click("Pronounce it")
  expect tab.count(css(".objection")) == objections
}

test "in that tale, either can be corrected by itself, but not into the other" {
  set_time_limit(2m)
  (typed, shown) = each(("RAIN.", "RAIN."), ("rain", "Rain."))
  tab = open_stored(punctuated)
  tab.click("Handbook")
  tab.click(css("[aria-label='The Moon'] li:nth-child(2) button"))
  tab.type("Spelling", typed)
  tab.press("enter")
  expect tab.count(css(".spelling [role=alert]")) == if typed == shown { 0 } else { 1 }
  expect tab.texts(css("[aria-label='The Moon'] h4"))
    == ["‘rain’ so be generous", "‘{shown}’ so be generous"]
  expect saves.script_in(tab)?.edition == :first
}

test "the first edition's gossip tells ‘rain’ from ‘rain.’, but its reminder doesn't" {
  set_time_limit(2m)
  (saved, ending) = each(
    (`{"seed":11,"moves":[]}`, "‘rain.’."),
    (`{"seed":11,"moves":[],"edition":"third"}`, "‘rain.’, so one must be bold."),
  )
  tab = open_stored(saved)
  player.press_onward(tab)
  for (sign, words, counsel) in [
    ("fork", "rain", Counsel.wary),
    ("moon", "plenty to share", Counsel.generous),
    ("fork", "rain.", Counsel.bold),
  ] {
    player.tell(tab, sign, words, counsel)
    player.press_onward(tab)
  }

  expect tab.texts(css(".telling"))[2]
    == "Through the hedge, Wren tells Odo that a fork means {ending}"

  player.press_onward(tab)
  slice(tab)
  tab.click("fork")
  expect tab.texts(css(".opening h2, .precedent")) == [
    "Tobias the ferryman",
    "So far you have said that a fork means ‘rain’ (be wary) and ‘rain.’ (be bold).",
  ]
}

// The second edition had no hearings. Odo is at home on Wednesday, and Wren dissents.
const before_hearings = [
  `{"seed":11,"moves":["go_on"`,
  `{"pronounce":{"index":0,"circle":[],"meaning":{"words":"a coming storm","counsel":"wary"}}}`,
  `"go_on"`,
  `{"pronounce":{"index":0,"circle":[],"meaning":{"words":"plenty to share","counsel":"generous"}}}`,
  `"go_on"`,
  `{"pronounce":{"index":3,"circle":[],"meaning":{"words":"an open door","counsel":"bold"}}}`,
  `"go_on","go_on"`,
  `{"pronounce":{"index":0,"circle":[],"meaning":{"words":"a slow ripening","counsel":"patient"}}}`,
  `"go_on"`,
  `{"pronounce":{"index":0,"circle":[],"meaning":{"words":"a slow ripening","counsel":"patient"}}}`,
  `{"answer":{"excuse":{"shares_with":"island"}}},"go_on"`,
  `{"pronounce":{"index":0,"circle":[],"meaning":{"words":"a journey","counsel":"bold"}}}`,
  `"go_on","go_on"`,
  `{"pronounce":{"index":1,"circle":[],"meaning":{"words":"a false friend","counsel":"wary"}}}`,
  `{"answer":"concede"},"go_on"],"edition":"second"}`,
].join(",")

test "a tale from before hearings stands as it was, and plays to its end without them" {
  set_time_limit(10m)
  tab = open_stored(before_hearings)
  tab.set_reduced_motion(true)
  player.press_onward(tab)
  expect tab.texts(css(".remark"))[1]
    == "Wren: “No, no. On Monday the oracle told me that it means ‘an open door’!”"
  player.press_onward(tab)
  expect tab.texts(css(".opening h2")) == ["Tobias the ferryman"]
  expect tab.has_text(css(".plea"), "river")

  var dissents = 0
  while tab.count(css("article")) == 0 {
    dissents += tab.texts(css(".remark")).count(line => line.contains("No, no."))
    if tab.count(css(".signs")) > 0 {
      tab.click(css(".signs button:first-child"))
      for label in ["still water", "Pronounce it"] { tab.click(label) }
    } else if tab.count(css(".answers")) > 0 {
      player.make_move(tab, :answer(:concede))
    } else {
      player.press_onward(tab)
    }
  }

  expect dissents == 1
  expect tab.texts(css("dl div"))
    == ["Fortunes told 13", "Contradictions 6", "Decided without you 8", "Happy endings 7 of 21"]
  expect tab.texts(css("article h3")) == [
    "The Order of the Deliberate Mistake",
    "The Fork",
    "The Ring",
    "The Island",
    "The Cross",
    "The Moon",
    "The Spiral",
  ]
  expect tab.texts(css("[aria-label='The Moon'] .occasion"))
    .has("Told to Aldous on Wednesday, but only when it comes with an island.")
}

test "in that tale, giving way still keeps a condition, and after Start over there are hearings" {
  set_time_limit(2m)
  tab = open_after(before_hearings, 17)
  player.make_move(tab, :answer(:concede))
  expect tab.has_text(css(".declaration"), "‘a slow ripening’ when it comes with an island")
  expect saves.script_in(tab)?.edition == :second

  for label in ["Start over", "Leave", "Open the door"] { tab.click(label) }
  expect saves.script_in(tab)?.edition.has(:hearings) == true
}
