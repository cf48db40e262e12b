import test_tabs { css, wait }
import ../player { board, open_at, open_saved }
import ../rules/rehearsal

with test_tabs

// The serpent was overruled on Friday, in front of Tobias and Pip, and nobody has told Aldous.
test "a villager at home goes by what they know, even if the oracle has since overruled it" {
  set_time_limit(2m)
  tab = open_at(:home(:sunday, :aldous))
  tab.click("Watch through the window")
  expect tab.count(css(".remark")) == 0
  wait(5s)
  expect tab.name_of(board()).contains("a serpent")
  expect tab.texts(css(".remark")) == [
    "Aldous: “That’s a serpent! On Monday the oracle told me that it means ‘an open door’. So I must be bold.”",
    "Tobias: “No, no. On Friday the oracle told me that it means ‘a slow ripening’!”",
  ]
  expect tab.texts(css(".consequence"))
    == ["It goes badly Aldous buys the hat. A buzzard takes it for a rival."]
}

test "a neighbor who knows the reader's own words dissents by the counsel" {
  set_time_limit(2m)
  var played = rehearsal.rainy_tuesday()
  played.tell(:pip, :spiral, "a journey", :bold)
  played.tell(:aldous, :moon, "a slow ripening", :patient)
  played.play(:go_on)
  tab = open_saved(played.script)
  tab.click("Watch through the window")
  wait(5s)
  expect tab.texts(css(".remark")) == [
    "Odo: “That’s a fork! On Monday the oracle told me that it means ‘rain’. So I must be wary.”",
    "Wren: “No, no. On Monday the oracle told me that it means ‘rain’, so one must be bold!”",
  ]
}

test "at the end of the week, Pip reads a mushroom for the oracle" {
  set_time_limit(2m)
  tab = open_at(:farewell)
  tab.click("Let her read for you")
  wait(5s)
  expect tab.name_of(board()).contains("a ring")
  expect tab.texts(css(".remark")) == [
    "Pip: “That’s a ring! On Tuesday I heard you tell Marta that it means ‘a debt to repay’. So you must be generous.”",
  ]
  expect tab.has_text(css(".declaration"), "You give her your knife")
}
