import json
import test_tabs { BrowserTab, css, open_blank_tab, open_tab }
import ./player { open_at, open_the_door, pronounce }
import ./rules/samples

with test_tabs

test "a reload comes back to the same scene" {
  set_time_limit(2m)
  tab = open_the_door()
  pronounce(tab, "fork", "a journey")
  before = tab.screen()
  tab.reload()
  expect tab.screen() == before
}

test "a second tab follows the first, even if it hasn't sliced the mushroom" {
  set_time_limit(2m)
  tab = open_the_door()
  other = open_tab("/")
  pronounce(tab, "fork", "a journey")
  expect other.screen() == tab.screen()
}

test "starting over asks first, and lasts through a reload" {
  set_time_limit(2m)
  tab = open_the_door()
  tab.click("Start over")
  tab.click("Stay")
  expect tab.is_visible("Slice the mushroom")
  tab.click("Start over")
  tab.click("Leave")
  expect tab.is_visible("Open the door")
  tab.reload()
  expect tab.is_visible("Open the door")
}

test "a save that can't be read gives a new tale, and full storage doesn't stop it" {
  set_time_limit(2m)
  tab = open_blank_tab()
  tab.store(:local, "mushroom-oracle", "soup")
  tab.visit("/")
  tab.set_storage_full(true)
  tab.click("Open the door")
  expect tab.is_visible("Slice the mushroom")
}

// Saves a tale as another tab would. A tab that's frozen, or that Back could return to, isn't told.
fn save_elsewhere(tab: BrowserTab, script: Script, is_heard: Bool) {
  tab.store(:local, "mushroom-oracle", json.encode(script), is_heard: is_heard)
}

test "a tab that slept through the week doesn't erase the finished handbook" {
  set_time_limit(2m)
  tab = open_at(4)
  save_elsewhere(tab, samples.week_until(29), is_heard: false)
  tab.click("Sleep on it")
  tab.reload()
  expect tab.is_visible("Print the handbook")
}

test "a tab that once couldn't save doesn't erase the finished handbook" {
  set_time_limit(2m)
  tab = open_at(4)
  tab.set_storage_full(true)
  tab.click("Sleep on it")
  tab.set_storage_full(false)
  save_elsewhere(tab, samples.week_until(29), is_heard: true)
  pronounce(tab, "ring", "a false friend")
  tab.reload()
  expect tab.is_visible("Print the handbook")
}
