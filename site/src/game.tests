import test_tabs { css, open_blank_tab, open_tab }
import ./player { open_the_door, pronounce }

with test_tabs

test "a reload comes back to the same scene" {
  set_time_limit(2m)
  tab = open_the_door()
  pronounce(tab, "fork", "a journey")
  before = tab.screen()
  tab.reload()
  expect tab.screen() == before
}

test "a second tab follows the first, even if it hasn't sliced the mushroom" {
  set_time_limit(2m)
  tab = open_the_door()
  other = open_tab("/")
  pronounce(tab, "fork", "a journey")
  expect other.screen() == tab.screen()
}

test "starting over asks first, and lasts through a reload" {
  set_time_limit(2m)
  tab = open_the_door()
  tab.click("Start over")
  tab.click("Stay")
  expect tab.is_visible("Slice the mushroom")
  tab.click("Start over")
  tab.click("Leave")
  expect tab.is_visible("Open the door")
  tab.reload()
  expect tab.is_visible("Open the door")
}

test "a save that can't be read gives a new tale, and full storage doesn't stop it" {
  set_time_limit(2m)
  tab = open_blank_tab()
  tab.store(:local, "mushroom-oracle", "soup")
  tab.visit("/")
  tab.set_storage_full(true)
  tab.click("Open the door")
  expect tab.is_visible("Slice the mushroom")
}
