import test_tabs { BrowserTab, css, wait }
import ./player {
  board, color_on_board, draw_round, is_deep_blue, is_pencil_red, on_screen, open_saved,
  open_the_door, slice, spot_of,
}
import ./rules/edition { latest_edition }
import ./rules/point { Point }
import ./rules/rehearsal
import ./rules/stain { Spot }

with test_tabs

fn circled(tab: BrowserTab) -> List<Text> { tab.texts(css(".signs [aria-pressed=true]")) }

test "a mushroom shows no blue until it's sliced, and then the island is where it's said to be" {
  set_time_limit(2m)
  tab = open_the_door()
  for spot in Spot.all {
    color = color_on_board(tab, spot.center())
    expect color.r > color.b
  }

  tab.click(each("Slice the mushroom", board()))
  expect tab.is_visible("The blue is coming up…")
  tab.click(board())
  wait(5s)
  color = color_on_board(tab, spot_of(tab, "island").center())
  expect is_deep_blue(color) and color.r < 50
  expect circled(tab).is_empty()
}

test "the first reading in README.md goes as it says, whatever the seed" {
  set_time_limit(5m)
  tab = open_saved(Script { seed: each(0, 7, 11, 999_999_999), edition: latest_edition })
  tab.click("Open the door")
  visitor = tab.texts(css(".opening h2"))[0].cut(' ').0
  player.pronounce(tab, "fork", "a journey")
  expect tab.texts(css(".declaration"))
    == ["You declare that a fork means ‘a journey’, and that {visitor} must be bold."]
  expect tab.is_visible("Go on") and tab.is_visible("Handbook")
}

test "the first visitor is introduced, with their own portrait and trouble" {
  set_time_limit(2m)
  tab = open_the_door()
  expect tab.texts(css(".lead")) == ["Wren the beekeeper has come to your hut alone"]
  expect tab.has_text(css(".plea"), "forty letters")
  straw_hat = tab.color_at(css(".lead canvas"), 38.0, 12.0)
  expect (straw_hat.r, straw_hat.g, straw_hat.b) == (0xe6, 0xc3, 0x62)
}

test "a drawn circle picks its sign, and stays on the mushroom until another replaces it" {
  set_time_limit(2m)
  tab = open_the_door()
  slice(tab)
  ring = spot_of(tab, "ring").center()
  draw_round(tab, ring, 80.0)
  expect circled(tab) == ["ring"]
  expect is_pencil_red(color_on_board(tab, ring + Point(80.0, 0.0)))

  tab.click("fork")
  expect circled(tab) == ["fork"]
  expect not is_pencil_red(color_on_board(tab, ring + Point(80.0, 0.0)))
}

test "a circle round everything, or round nothing, gets a hint" {
  set_time_limit(2m)
  tab = open_the_door()
  slice(tab)
  draw_round(tab, Point(360.0, 360.0), 320.0)
  expect tab.is_visible("One sign at a time, oracle. Draw a smaller circle.")
  draw_round(tab, Point(80.0, 600.0), 40.0)
  expect tab.is_visible("There is no sign there. Circle one of the dark shapes.")
  expect circled(tab).is_empty()
}

test "an interrupted touch circles nothing, and a second finger is ignored" {
  set_time_limit(2m)
  tab = open_the_door()
  slice(tab)
  ring = on_screen(tab, spot_of(tab, "ring").center())
  fork = on_screen(tab, spot_of(tab, "fork").center())
  tab.finger_down(board(), fork.x, fork.y)
  tab.cancel_touch()
  expect circled(tab).is_empty()

  tab.finger_down(board(), ring.x, ring.y)
  tab.finger_down(board(), fork.x, fork.y, finger: 2)
  tab.finger_up(finger: 2)
  expect circled(tab).is_empty()
  tab.finger_up()
  expect circled(tab) == ["ring"]
}

test "the visitor acts on the meaning that's picked" {
  set_time_limit(2m)
  tab = open_the_door()
  slice(tab)
  tab.click("fork")
  expect tab.is_visible("You have never said what a fork means.")
  tab.click("a journey")
  tab.click("still water")
  tab.double_click("Pronounce it")
  expect tab.is_visible(
    "You declare that a fork means ‘still water’, and that Wren must be patient."
  )
  expect tab.texts(css(".consequence"))
    == ["It goes oddly Wren begins the forty-first letter. The schoolmaster puts up another shelf."]
}

test "a made-up meaning needs words, survives a change of sign, and is offered again" {
  set_time_limit(2m)
  tab = open_the_door()
  slice(tab)
  tab.click("fork")
  tab.type("It means", "   ")
  expect tab.is_disabled("Pronounce it")
  tab.type("It means", " too many geese")
  tab.type("Counsel", "be wary")
  tab.click("ring")
  tab.press_in("It means", "enter")
  expect tab.is_visible(
    "You declare that a ring means ‘too many geese’, and that Wren must be wary."
  )

  tab.click("Go on")
  slice(tab)
  expect circled(tab).is_empty()
  tab.click(css(".signs button:first-child"))
  expect tab.value("It means") == ""
  expect tab.texts(css("[aria-label='be wary'] button"))
    == ["a coming storm", "a false friend", "too many geese"]
}

test "the reminder gives the counsels of two meanings that have the same words" {
  set_time_limit(2m)
  tab = open_saved(rehearsal.rainy_tuesday().script)
  slice(tab)
  tab.click("fork")
  expect tab.texts(css(".precedent"))
    == ["So far you have said that a fork means ‘rain’ (be wary) and ‘rain’ (be bold)."]
}

test "a reading can be given with the keyboard alone" {
  set_time_limit(2m)
  tab = open_the_door()
  for key in ["tab", "enter"] { tab.press(key) }
  wait(5s)
  for key in ["tab", "enter", "tab", "tab", "tab", "enter"] { tab.press(key) }
  tab.press_in("Pronounce it", "enter")
  expect tab.is_visible("You declare that a ring means ‘a journey’, and that Wren must be bold.")
}

test "the page survives someone pressing things at random" {
  set_time_limit(5m)
  player.open_at(:visit(:tuesday, :pip)).run_random_steps(40)
}
