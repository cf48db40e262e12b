import test_tabs { BrowserTab, css, wait }
import ../pictures { Picture }
import ../player { board, is_deep_blue, is_pencil_red, make_move, open_saved, press_onward }
import ../rules/meaning { Meaning }
import ../rules/point { Point }
import ../rules/rehearsal
import ../rules/stain { Spot }
import ../saves

with test_tabs

fn open_hearing() -> BrowserTab { open_saved(rehearsal.odo_against_wren().script) }

fn expect_tobias_next(tab: BrowserTab) {
  press_onward(tab)
  expect tab.texts(css(".opening h2")) == ["Tobias the ferryman"]
  expect tab.has_text(css(".plea"), "river")
}

test "going on from a dissent brings both to the hut with that mushroom, and a reload keeps them there" {
  set_time_limit(2m)
  tab = open_saved(rehearsal.wren_dissents().script)
  tab.set_reduced_motion(true)
  press_onward(tab)
  expect tab.has_text(css(".consequence"), "It goes badly")
  at_home = tab.name_of(board())

  // The second press mustn't land on an answer.
  wait(1s)
  tab.double_click("Go on")

  if each(false, true) { tab.reload() }
  expect tab.texts(css("[aria-current=true], .opening h2")) == ["Wednesday", "Odo and Wren"]
  expect tab.name_of(board()) == at_home
  expect at_home
    == "A sliced mushroom, stained with an island on the right of the cap, a fork high in the stem, a moon low in the stem"
  expect tab.texts(css(".remark")) == [
    "Odo: “That’s a fork! On Monday you told me that it means ‘a coming storm’, so one must be wary.”",
    "Wren: “No, no. On Monday you told me that it means ‘an open door’, so one must be bold!”",
  ]
  expect tab.texts(css(".answers button")) == [
    "Uphold Odo “It means ‘a coming storm’, so one must be wary.”",
    "Uphold Wren “It means ‘an open door’, so one must be bold.”",
    "Draw a distinction for Odo “It means ‘a coming storm’ when it comes with an island.”",
    "Draw a distinction for Wren “It means ‘an open door’ when it lies in the stem.”",
    "Draw a distinction for Wren “It means ‘an open door’ when it comes with a moon.”",
    "Give your own meaning “Let me see that mushroom.”",
    "Send them away “Settle it between yourselves.”",
  ]
}

test "sending them away puts no reading on record, and the week goes on" {
  set_time_limit(2m)
  tab = open_hearing()
  make_move(tab, :judge(:send_away))
  expect tab.texts(css(".declaration")) == ["You send Odo and Wren away, no wiser than they came."]
  expect tab.texts(css(".reaction"))
    == ["Odo: “Well, I know what I heard.”", "Wren: “And so do I.”"]
  tab.click("Handbook")
  expect tab.texts(css("[aria-label='The Fork'] .occasion"))
    == ["Told to Odo on Monday.", "Told to Wren on Monday."]
  tab.click("Close")
  expect_tobias_next(tab)
}

test "upholding Wren is declared, and noted under her meaning" {
  set_time_limit(2m)
  tab = open_hearing()
  tab.click(css(".answers button", showing: "Uphold Wren"))
  if each(false, true) { tab.reload() }
  expect tab.texts(css(".declaration, .reaction")) == [
    "You uphold Wren, and declare that a fork means ‘an open door’, so one must be bold.",
    "Odo: “Now you tell me.”",
    "Wren: “There! I said so all along.”",
  ]
  tab.click("Handbook")
  expect tab.texts(css("[aria-label='The Fork'] li:nth-child(2) :is(h4, .occasion)")) == [
    "‘an open door’ so be bold",
    "Told to Wren on Monday.",
    "Ruled between Odo and Wren on Wednesday, overruling what went before.",
  ]
  tab.click("Close")
  expect_tobias_next(tab)
}

test "a distinction for Odo is declared, and noted under his meaning with its condition" {
  set_time_limit(2m)
  tab = open_hearing()
  tab.click(css(".answers button", showing: "distinction for Odo"))
  expect tab.texts(css(".declaration, .reaction")) == [
    "You draw a distinction for Odo, and declare that a fork means ‘a coming storm’ when it comes with an island, so one must be wary.",
    "Odo: “There! I said so all along.”",
    "Wren: “So I wasn’t wrong. It was only the wrong mushroom.”",
  ]
  tab.click("Handbook")
  expect tab.texts(css("[aria-label='The Fork'] li:nth-child(1) :is(h4, .occasion)")) == [
    "‘a coming storm’ so be wary",
    "Told to Odo on Monday.",
    "Ruled between Odo and Wren on Wednesday, but only when it comes with an island.",
  ]
}

test "hearsay and an exception are cited as such, and upholding the exception keeps its condition" {
  set_time_limit(2m)
  tab = open_saved(rehearsal.wren_against_marta().script)
  expect tab.texts(css(".remark")) == [
    "Wren: “That’s a moon! Pip told me that it means ‘plenty to share’, so one must be generous.”",
    "Marta: “No, no. On Wednesday I heard you tell Aldous that it means ‘a slow ripening’ when it comes with an island, so one must be patient!”",
  ]
  expect tab.texts(css(".answers button", showing: "distinction")) == [
    "Draw a distinction for Wren “It means ‘plenty to share’ when it lies in the stem.”",
    "Draw a distinction for Wren “It means ‘plenty to share’ when it comes with a cross.”",
    "Draw a distinction for Marta “It means ‘a slow ripening’ when it lies in the stem.”",
    "Draw a distinction for Marta “It means ‘a slow ripening’ when it comes with a cross.”",
    "Draw a distinction for Marta “It means ‘a slow ripening’ when it comes with an island.”",
  ]
  tab.click(css(".answers button", showing: "Uphold Marta"))
  tab.click("Handbook")
  expect tab.texts(css("[aria-label='The Moon'] li:nth-child(2) .occasion")).last()
    == "Ruled between Wren and Marta on Friday, but only when it comes with an island."
}

test "the oracle's own meaning meets no objection, and is pictured with that mushroom and a circle" {
  set_time_limit(2m)
  tab = open_hearing()
  make_move(tab, :judge(:pronounce(Meaning { words: "a goat", counsel: :bold })))
  expect tab.texts(css(".objection, .declaration, .reaction")) == [
    "You read the mark for yourself, and declare that a fork means ‘a goat’, so one must be bold.",
    "Odo: “Now you tell me.”",
    "Wren: “I’ll go by it, but I don’t have to like it.”",
  ]
  tab.click("Handbook")
  third = "[aria-label='The Fork'] li:nth-child(3)"
  expect tab.texts(css(third)) == [
    "And yet ‘a goat’ so be bold Ruled between Odo and Wren on Wednesday, overruling what went before. Known to Odo and Wren. Correct the spelling",
  ]
  expect tab.texts(css(".ending"))
    == ["The oracle gave a meaning of their own: ‘a goat’, so one must be bold."]

  // This mushroom's island is on the right of the cap, and its fork is high in the stem.
  canvas = css("{third} .specimen")
  expect tab.name_of(canvas) == "Odo’s mushroom, with the oracle’s circle"
  specimen = Picture(tab, canvas)
  expect is_deep_blue(specimen.color_at(Spot.right.center()))
  expect is_pencil_red(specimen.color_at(Spot.neck.center() + Point(83.0, 0.0)))
}

test "an own meaning that's one of theirs is noted under it, but the quarrel ends as the oracle's own" {
  set_time_limit(2m)
  tab = open_hearing()
  make_move(tab, :judge(:pronounce(Meaning { words: "An open door.", counsel: :bold })))
  tab.click("Handbook")
  expect tab.texts(css("[aria-label='The Fork'] :is(h4, .occasion)")) == [
    "‘a coming storm’ so be wary",
    "Told to Odo on Monday.",
    "‘an open door’ so be bold",
    "Told to Wren on Monday.",
    "Ruled between Odo and Wren on Wednesday, overruling what went before.",
  ]
  expect tab.texts(css(".ending"))
    == ["The oracle gave a meaning of their own: ‘an open door’, so one must be bold."]
}

test "a hearing can be held on a narrow phone, with the keyboard alone" {
  set_time_limit(2m)
  tab = open_saved(rehearsal.wren_dissents().script)
  tab.resize(320, 568)
  tab.set_reduced_motion(true)
  for _ in 0..2 { press_keys(tab, tabs: 1) }
  expect tab.is_focused(css(".opening")) and not tab.overflows_horizontally(css("html"))

  // The oracle opens the form, thinks better of it, and then opens it again.
  press_keys(tab, tabs: 6)
  expect tab.is_focused(css(".own")) and not tab.overflows_horizontally(css("html"))
  tab.press_in("Choose another answer", "enter")
  press_keys(tab, tabs: 6)
  press_keys(tab, tabs: 1)
  press_keys(tab, tabs: 10)
  expect tab.has_text(css(".declaration"), "a fork means ‘a journey’")
  press_keys(tab, tabs: 1)
  expect tab.texts(css(".opening h2")) == ["Tobias the ferryman"]
}

fn press_keys(tab: BrowserTab, tabs: Int) {
  for _ in 0..tabs { tab.press("tab") }
  tab.press("enter")
}

test "a second tab follows a hearing, and one that slept through the answer can't give another" {
  set_time_limit(2m)
  var played = rehearsal.odo_against_wren()
  tab = open_saved(played.script)
  tab.click(css(".answers button", showing: "Give your own meaning"))
  played.play(:judge(:uphold(:dissenter)))
  is_heard = each(true, false)
  saves.write(tab, played.script, is_heard: is_heard)
  if not is_heard {
    for label in ["a journey", "Pronounce it"] { tab.click(label) }
  }

  expect tab.has_text(css(".declaration"), "You uphold Wren")
  tab.click("Handbook")
  expect tab.texts(css(".ending")) == ["The oracle upheld Wren."]
}
