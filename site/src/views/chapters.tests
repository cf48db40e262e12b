import test_tabs { css }
import ../pictures { Picture }
import ../player { draw_round, is_deep_blue, is_pencil_red, open_at, open_the_door, slice, spot_of }
import ../rules/point { Point }

with test_tabs

test "the handbook lists each meaning of a sign, with when it was given and who knows it" {
  set_time_limit(2m)
  tab = open_at(:evening(:tuesday))
  tab.click("Handbook")
  expect tab.texts(css(".chapter h3")) == ["The Ring", "The Moon", "The Serpent"]
  expect tab.count(css(".stamp")) == 1 and tab.count(css("[aria-label='The Ring'] .stamp")) == 1
  expect tab.texts(css("[aria-label='The Ring'] li")) == [
    "It means ‘a false friend’ so be wary Told to Hesper on Monday. Known to Marta, Tobias, Hesper and Aldous.",
    "But also ‘still water’ so be patient Told to Pip on Tuesday, but only when it lies in the stem. "
      + "Told to Odo on Tuesday, but only when it lies in the stem. "
      + "Known to Odo, Wren, Tobias, Hesper and Pip.",
    "And yet ‘a coming storm’ so be wary Told to Odo on Tuesday, and hastily taken back.",
    "Not to mention ‘a debt to repay’ so be generous Told to Marta on Tuesday, overruling what went before. "
      + "Known to Marta and Pip.",
  ]
}

test "a look at the handbook doesn't disturb a reading, which then gets its own illustration" {
  set_time_limit(2m)
  tab = open_the_door()
  slice(tab)
  island = spot_of(tab, "island").center()
  draw_round(tab, island, 70.0)
  tab.type("It means", "soup")
  tab.click("Handbook")
  expect tab.is_visible("The pages are blank. You have not read a single mushroom yet.")
  tab.press("escape")
  tab.click("Pronounce it")
  tab.click("Handbook")
  expect tab.texts(css(".chapter h4")) == ["‘soup’ so be bold"]

  specimen = Picture(tab, css(".specimen"))
  expect is_deep_blue(specimen.color_at(island))
  expect is_pencil_red(specimen.color_at(island + Point(70.0, 0.0)))
  expect is_deep_blue(tab.color_at(css(".close-up"), 88.0, 88.0))
  tab.click("Close")
  expect tab.count(css(".chapter")) == 0
}
