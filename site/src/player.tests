// What a player does, for the page tests.
import json
import test_tabs { BrowserTab, TestColor, css, open_blank_tab, open_tab, wait }
import ./pictures { Picture }
import ./rules/samples { Cue }
import ./rules/meaning { Counsel, Meaning }
import ./rules/point { Point }
import ./rules/script { Script }
import ./rules/stain { Spot }
import ./rules/tale { Move, Tale }
import ./saves
import ./wording/phrases

pub fn board() -> Text { css("#board") }

pub fn open_the_door() -> BrowserTab {
  tab = open_tab("/")
  tab.set_frame_rate(1)
  tab.click("Open the door")
  tab
}

// Opens the page on the sample week, just as the given scene begins.
pub fn open_at(cue: Cue) -> BrowserTab { open_saved(samples.week_until(cue)) }

pub fn open_saved(script: Script, browser: Str = "tab") -> BrowserTab {
  open_stored(json.encode(script), browser: browser)
}

pub fn open_stored(saved: Str, browser: Str = "tab") -> BrowserTab {
  tab = open_blank_tab(browser: browser)
  saves.write_text(tab, saved)
  tab.visit("/")
  tab.set_frame_rate(1)
  tab
}

pub fn slice(tab: BrowserTab) {
  tab.click("Slice the mushroom")
  wait(5s)
}

// Where the canvas's own description says that a sign is.
pub fn spot_of(tab: BrowserTab, sign: Str) -> Spot {
  description = tab.name_of(board())
  Spot.all.first_where(spot => description.contains("{sign} {spot.whereabouts}"))
    else panic("the stain has no {sign}")
}

pub fn on_screen(tab: BrowserTab, point: Point) -> Point { Picture(tab, board()).on_screen(point) }

pub fn color_on_board(tab: BrowserTab, point: Point) -> TestColor {
  Picture(tab, board()).color_at(point)
}

pub fn is_deep_blue(color: TestColor) -> Bool { color.r < 60 and color.g < 100 and color.b > 90 }

pub fn is_pencil_red(color: TestColor) -> Bool { color.r > 180 and color.g < 90 and color.b < 60 }

// Drags the pointer round a square.
pub fn draw_round(tab: BrowserTab, center: Point, reach: F64) {
  for i, (x, y) in [(-1.0, -1.0), (1.0, -1.0), (1.0, 1.0), (-1.0, 1.0), (-1.0, -0.9)] {
    place = on_screen(tab, center + Point(x, y) * reach)
    tab.point_at(board(), place.x, place.y)
    if i == 0 { tab.pointer_down() }
  }

  tab.pointer_up()
}

pub fn pronounce(tab: BrowserTab, sign: Str, words: Str) {
  slice(tab)
  tab.click(sign)
  tab.click(words)
  tab.click("Pronounce it")
}

// Gives a reading in the oracle's own words.
pub fn tell(tab: BrowserTab, sign: Str, words: Str, counsel: Counsel) {
  slice(tab)
  tab.click(sign)
  give(tab, Meaning { words, counsel })
}

// Plays a script from its start in one tab, by the page's own controls. After each move, and once
// any mushroom has been sliced, `check` gets the tab and the tale that it ought to be showing.
pub fn play_through(script: Script, check: fn(BrowserTab, Tale)) {
  tab = open_saved(Script { ..script, moves: [] })
  tab.set_reduced_motion(true)
  var tale = Tale(script.seed, script.edition)
  for move in script.moves {
    make_move(tab, move)
    expect tale.play(move)
    if tale.scene is :visit(_) | :home(_) | :farewell(_) { press_onward(tab) }
    check(tab, tale)
  }
}

pub fn make_move(tab: BrowserTab, move: Move) {
  match move {
    :go_on => press_onward(tab)
    :pronounce(said) => {
      tab.click(css(".signs button:nth-child({said.index + 1})"))
      give(tab, said.meaning)
    }
    :judge(:uphold(side)) => tab.click(css(".answers button:nth-child({Int(side) + 1})"))
    :judge(:distinguish(side, condition)) => {
      name = tab.texts(css(".remark strong"))[Int(side)].cut(':').0
      offers = tab.texts(css(".answers button"))
      at = offers.find_where(
        offer => offer.contains("distinction for {name}")
          and offer.contains(phrases.when(condition))
      ) else panic("that distinction isn't offered")
      tab.click(css(".answers button:nth-child({at + 1})"))
    }
    :judge(:pronounce(meaning)) => {
      retort(tab, "Give your own meaning")
      give(tab, meaning)
    }
    :judge(:send_away) => retort(tab, "Send them away")
    :answer(:concede) => retort(tab, "Take it back")
    :answer(:overrule) => retort(tab, "Overrule yourself")
    :answer(:excuse(:lies_in(part))) => retort(tab, part.name)
    :answer(:excuse(:shares_with(other))) => retort(tab, other.with_article())
  }
}

fn give(tab: BrowserTab, meaning: Meaning) {
  tab.paste("It means", meaning.words)
  tab.type("Counsel", meaning.counsel.advice)
  tab.click("Pronounce it")
}

fn retort(tab: BrowserTab, words: Str) { tab.click(css(".answers button", showing: words)) }

// Without the pause, the page would ignore it as a double press.
pub fn press_onward(tab: BrowserTab) {
  wait(1s)
  tab.click(css(".onward"))
}
