// What a player does, for the page tests.
import json
import test_tabs { BrowserTab, TestColor, css, open_blank_tab, open_tab, wait }
import ./rules/samples
import ./rules/point { Point }
import ./rules/script { Script }
import ./rules/stain { Spot }

pub fn board() -> Text { css("#board") }

pub fn open_the_door() -> BrowserTab {
  tab = open_tab("/")
  tab.set_frame_rate(1)
  tab.click("Open the door")
  tab
}

// Opens the page on the sample week, just as the given turn begins.
pub fn open_at(turn: Int) -> BrowserTab { open_saved(samples.week_until(turn)) }

pub fn open_saved(script: Script) -> BrowserTab {
  tab = open_blank_tab()
  tab.store(:local, "mushroom-oracle", json.encode(script))
  tab.visit("/")
  tab.set_frame_rate(1)
  tab
}

pub fn slice(tab: BrowserTab) {
  tab.click("Slice the mushroom")
  wait(5s)
}

// Where the canvas's own description says that a sign is.
pub fn spot_of(tab: BrowserTab, sign: Str) -> Spot {
  description = tab.name_of(board())
  Spot.all.first_where(spot => description.contains("{sign} {spot.whereabouts}"))
    else panic("the stain has no {sign}")
}

pub fn on_screen(tab: BrowserTab, point: Point) -> Point {
  point * (tab.bounding_box(board()).width / 720.0)
}

pub fn color_on_board(tab: BrowserTab, point: Point) -> TestColor {
  place = on_screen(tab, point)
  tab.color_at(board(), place.x, place.y)
}

pub fn is_deep_blue(color: TestColor) -> Bool { color.r < 60 and color.g < 100 and color.b > 90 }

pub fn is_pencil_red(color: TestColor) -> Bool { color.r > 180 and color.g < 90 and color.b < 60 }

// Drags the pointer round a square.
pub fn draw_round(tab: BrowserTab, center: Point, reach: F64) {
  for i, (x, y) in [(-1.0, -1.0), (1.0, -1.0), (1.0, 1.0), (-1.0, 1.0), (-1.0, -0.9)] {
    place = on_screen(tab, center + Point(x, y) * reach)
    tab.point_at(board(), place.x, place.y)
    if i == 0 { tab.pointer_down() }
  }

  tab.pointer_up()
}

pub fn pronounce(tab: BrowserTab, sign: Str, words: Str) {
  slice(tab)
  tab.click(sign)
  tab.click(words)
  tab.click("Pronounce it")
}
