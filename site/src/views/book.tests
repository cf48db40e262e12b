import test_tabs { css }
import ../player { open_at, open_saved, open_the_door, press_onward }
import ../rules/rehearsal { Rehearsal }

with test_tabs

test "the finished handbook sums up the week, and lists every contradiction" {
  set_time_limit(2m)
  tab = open_at(:handbook)
  expect tab.is_visible("The School of Fine Distinctions")
  expect tab.texts(css("dl div"))
    == ["Fortunes told 13", "Contradictions 7", "Decided without you 8", "Happy endings 5 of 21"]
  expect tab.texts(css(".chapter :is(h3, h4)")) == [
    "The Ring",
    "‘a false friend’ so be wary",
    "‘still water’ so be patient",
    "‘a coming storm’ so be wary",
    "‘a debt to repay’ so be generous",
    "The Island",
    "‘a debt to repay’ so be generous",
    "‘an open door’ so be bold",
    "‘a coming storm’ so be wary",
    "The Cross",
    "‘an open door’ so be bold",
    "The Moon",
    "‘a slow ripening’ so be patient",
    "The Serpent",
    "‘an open door’ so be bold",
    "‘still water’ so be patient",
    "‘a slow ripening’ so be patient",
  ]

  tab.resize(360, 740)
  expect not tab.overflows_horizontally(css("html"))
  expect tab.is_visible("Print the handbook")
  tab.set_printing(true)
  expect tab.is_visible("The School of Fine Distinctions")
    and not tab.is_visible("Print the handbook")
}

test "a whole week can be played on a phone, and all that was said is in the handbook" {
  set_time_limit(10m)
  tab = open_the_door()
  tab.resize(360, 740)
  tab.set_reduced_motion(true)
  var said = List<(Text, Text)>(), hearings = 0
  while tab.count(css("article")) == 0 {
    expect not tab.overflows_horizontally(css("html"))
    if tab.count(css(".signs")) > 0 {
      sign = tab.texts(css(".signs button"))[0]
      words = "{"w".repeat(38)}{said.size}"
      tab.click(sign)
      tab.paste("It means", words)
      tab.click("Pronounce it")
      said.push((sign, words))
    } else if tab.count(css(".answers button", showing: "Send them away")) > 0 {
      hearings += 1
      tab.click(css(".answers button:nth-child({hearings % 2 + 1})"))
    } else if tab.count(css(".answers")) > 0 {
      tab.click(css(".answers button:nth-last-child({said.size % 2 + 1})"))
    } else {
      tab.click(css(".onward"))
    }
  }

  expect hearings > 0
    and tab.texts(css(".ending")).count(line => line.contains("upheld")) == hearings
  expect said.size == 13 and tab.count(css(".chapter h4")) == 13
  for (sign, words) in said {
    expect tab.texts(css("[aria-label='The {sign}' i] h4")).has("‘{words}’ so be bold")
  }

  expect not tab.overflows_horizontally(css("html"))
  tab.click("Try another village")
  tab.click("Leave")
  expect tab.is_visible("Open the door")
}

test "an oracle who always says the same founds the Plain Rule, and is read that in the end" {
  set_time_limit(10m)
  (words, counsel, fate, happy_endings) = each(
    (
      "still water",
      "be patient",
      "You had meant to slip away tonight, before they found you out. You put the kettle on instead, and stay for forty years.",
      7,
    ),
    (
      "a journey",
      "be bold",
      "You tell her that you made it all up. She nods kindly, and says that the mushrooms had to start with somebody.",
      6,
    ),
    (
      "a coming storm",
      "be wary",
      "You know perfectly well that you made that up. That night, all the same, you bolt the door.",
      5,
    ),
  )
  tab = open_saved(Rehearsal().script)
  tab.set_reduced_motion(true)
  while not tab.is_visible("Unwrap it") {
    expect tab.count(css(".answers")) == 0
    if tab.count(css(".signs")) > 0 {
      for target in [css(".signs button:first-child")[..], words, "Pronounce it"] {
        tab.click(target)
      }
    } else {
      press_onward(tab)
    }
  }

  expect tab.texts(css(".remark, .declaration")) == [
    "Pip: “That’s a cross! Marta told me that it means ‘{words}’. So you must {counsel}.”",
    fate,
  ]

  press_onward(tab)
  expect tab.is_visible("The Plain Rule") and not tab.is_visible("The Great Quarrels")
  expect tab.texts(css("dl div")) == [
    "Fortunes told 13",
    "Contradictions 0",
    "Decided without you 8",
    "Happy endings {happy_endings} of 21",
  ]
}
