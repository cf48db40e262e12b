import test_tabs { BrowserTab, css }
import ../player { board, make_move, open_saved, press_onward }
import ../rules/rehearsal

with test_tabs

fn open_hearing() -> BrowserTab { open_saved(rehearsal.odo_against_wren().script) }

fn expect_tobias_next(tab: BrowserTab) {
  press_onward(tab)
  expect tab.texts(css(".opening h2")) == ["Tobias the ferryman"]
  expect tab.has_text(css(".plea"), "river")
}

test "going on from a dissent brings both to the hut with that mushroom, and a reload keeps them there" {
  set_time_limit(2m)
  tab = open_saved(rehearsal.wren_dissents().script)
  tab.set_reduced_motion(true)
  press_onward(tab)
  expect tab.has_text(css(".consequence"), "It goes badly")
  at_home = tab.name_of(board())
  press_onward(tab)

  if each(false, true) { tab.reload() }
  expect tab.texts(css("[aria-current=true], .opening h2")) == ["Wednesday", "Odo and Wren"]
  expect tab.name_of(board()) == at_home
  expect at_home
    == "A sliced mushroom, stained with an island on the right of the cap, a fork high in the stem, a moon low in the stem"
  expect tab.texts(css(".remark")) == [
    "Odo: “That’s a fork! On Monday you told me that it means ‘a coming storm’, so one must be wary.”",
    "Wren: “No, no. On Monday you told me that it means ‘an open door’, so one must be bold!”",
  ]
  expect tab.texts(css(".answers button")) == [
    "Uphold Odo “It means ‘a coming storm’, so one must be wary.”",
    "Uphold Wren “It means ‘an open door’, so one must be bold.”",
    "Send them away “The oracle is not at home.”",
  ]
}

test "sending them away puts no reading on record, and the week goes on" {
  set_time_limit(2m)
  tab = open_hearing()
  make_move(tab, :judge(:send_away))
  expect tab.texts(css(".declaration")) == ["You send Odo and Wren away, no wiser than they came."]
  expect tab.texts(css(".reaction"))
    == ["Odo: “Well, I know what I heard.”", "Wren: “And so do I.”"]
  tab.click("Handbook")
  expect tab.texts(css("[aria-label='The Fork'] .occasion"))
    == ["Told to Odo on Monday.", "Told to Wren on Monday."]
  tab.click("Close")
  expect_tobias_next(tab)
}

test "upholding Wren is declared, and noted under her meaning" {
  set_time_limit(2m)
  tab = open_hearing()
  tab.click(css(".answers button", showing: "Uphold Wren"))
  if each(false, true) { tab.reload() }
  expect tab.texts(css(".declaration, .reaction")) == [
    "You uphold Wren, and declare that a fork means ‘an open door’, so one must be bold.",
    "Odo: “‘an open door’, then, and I must be bold. But I don’t have to like it.”",
    "Wren: “There! I said so all along.”",
  ]
  tab.click("Handbook")
  expect tab.texts(css("[aria-label='The Fork'] li:nth-child(2) :is(h4, .occasion)")) == [
    "‘an open door’ so be bold",
    "Told to Wren on Monday.",
    "Ruled between Odo and Wren on Wednesday, overruling what went before.",
  ]
  tab.click("Close")
  expect_tobias_next(tab)
}
