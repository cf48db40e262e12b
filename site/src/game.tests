import json
import test_tabs { BrowserTab, css, open_blank_tab, open_tab }
import ./player { open_at, open_saved, open_the_door, pronounce }
import ./rules/samples
import ./saves

with test_tabs

test "a reload comes back to the same scene" {
  set_time_limit(2m)
  tab = open_the_door()
  pronounce(tab, "fork", "a journey")
  before = tab.screen()
  tab.reload()
  expect tab.screen() == before
}

test "a second tab follows the first, even if it hasn't sliced the mushroom" {
  set_time_limit(2m)
  tab = open_the_door()
  other = open_tab("/")
  pronounce(tab, "fork", "a journey")
  expect other.screen() == tab.screen()
}

test "starting over asks first, and lasts through a reload" {
  set_time_limit(2m)
  tab = open_the_door()
  tab.click("Start over")
  tab.click("Stay")
  expect tab.is_visible("Slice the mushroom")
  tab.click("Start over")
  tab.click("Leave")
  expect tab.is_visible("Open the door")
  tab.reload()
  expect tab.is_visible("Open the door")
}

test "every new tale has the latest rules, and an old one keeps its own until Start over" {
  set_time_limit(2m)
  expect saves.script_in(open_the_door())?.edition == :third

  tab = player.open_stored(`{"seed":11,"moves":["go_on"]}`, browser: "another")
  pronounce(tab, "fork", "a journey")
  expect saves.script_in(tab) is some(script)
    and script.moves.size == 2
    and script.edition == :first
  for label in ["Start over", "Leave"] { tab.click(label) }
  tab.reload()
  tab.click("Open the door")
  expect saves.script_in(tab) is some(fresh) and fresh.moves == [:go_on] and fresh.edition == :third
}

test "a save that can't be read gives a new tale, and full storage doesn't stop it" {
  set_time_limit(2m)
  tab = open_blank_tab()
  saves.write_text(tab, "soup")
  tab.visit("/")
  tab.set_storage_full(true)
  tab.click("Open the door")
  expect tab.is_visible("Slice the mushroom")
}

test "a tab that slept through the week doesn't erase the finished handbook" {
  set_time_limit(2m)
  tab = open_at(:evening(:monday))
  saves.write(tab, samples.week_until(:handbook), is_heard: false)
  tab.click("Sleep on it")
  tab.reload()
  expect tab.is_visible("Print the handbook")
}

test "a tab that once couldn't save doesn't erase the finished handbook" {
  set_time_limit(2m)
  tab = open_at(:evening(:monday))
  tab.set_storage_full(true)
  tab.click("Sleep on it")
  tab.set_storage_full(false)
  saves.write(tab, samples.week_until(:handbook))
  pronounce(tab, "ring", "a false friend")
  tab.reload()
  expect tab.is_visible("Print the handbook")
}

fn play_on(tab: BrowserTab, move: Move) {
  if tab.count(css(".onward", text: "Slice the mushroom")) > 0 { player.slice(tab) }
  player.make_move(tab, move)
}

const warning = "Your changes couldn't be saved on this device."

// The ways in which a tab comes to miss another's save.
type Lapse = asleep | failed_to_save

test "whatever is pressed, a tab never saves over a tale that it hasn't seen" {
  set_time_limit(10m)
  week = samples.week_until(:visit(:tuesday, :odo))
  expect week.moves[8..] is [:pronounce(_), :answer(_), :go_on]
  (made, is_leaving) = each((8, false), (9, false), (10, false), (9, true))
  lapse = each(Lapse.asleep, Lapse.failed_to_save)
  other = each(samples.week_until(:evening(:tuesday)), Script {
    seed: 2,
    moves: [:go_on],
    edition: :first,
  })

  tab = open_saved(Script { ..week, moves: week.moves[..made - 1] })
  tab.set_storage_full(lapse == :failed_to_save)
  play_on(tab, week.moves[made - 1])
  tab.set_storage_full(false)
  saves.write(tab, other, is_heard: lapse != :asleep)
  if is_leaving {
    for label in ["Start over", "Leave"] { tab.click(label) }
  } else {
    play_on(tab, week.moves[made])
  }

  expect saves.script_in(tab) == other

  // A tab with nothing of its own to lose joins the other. One with unsaved moves keeps them, and
  // says that they're unsaved.
  expect tab.is_visible(warning) == (lapse == :failed_to_save)
  own = Script { ..week, moves: week.moves[..if is_leaving { 0 } else { made + 1 }] }
  shown = tab.texts(css("main"))
  expect shown == open_saved(if lapse == :asleep { other } else { own }).texts(css("main"))
}

test "a tab goes on saving if nobody else has, after storage was full or was cleared" {
  set_time_limit(2m)
  (was_full, was_cleared) = each((true, false), (false, true), (true, true))
  week = samples.week_until(:visit(:tuesday, :pip))
  tab = open_at(:evening(:monday))
  tab.set_storage_full(was_full)
  tab.click("Sleep on it")
  tab.set_storage_full(false)
  if was_cleared { saves.write_text(tab, none, is_heard: each(true, false)) }

  pronounce(tab, "ring", "a false friend")
  expect saves.script_in(tab) is some(script)
    and script.moves.size == week.moves.size + 1
    and Script { ..script, moves: script.moves[..week.moves.size] } == week
}

test "a save that can't be read doesn't stop the next one" {
  set_time_limit(2m)
  tab = open_at(:evening(:monday))
  saves.write_text(tab, "soup", is_heard: each(true, false))
  tab.click("Sleep on it")
  expect saves.script_in(tab) == samples.week_until(:visit(:tuesday, :pip))
}

test "a tab that slept catches up as it's shown, before a meaning is spent on an old mushroom" {
  set_time_limit(2m)
  tab = open_at(:visit(:tuesday, :pip))
  tab.hide()
  saves.write(tab, samples.week_until(:evening(:tuesday)), is_heard: false)
  tab.show()
  expect tab.is_visible("Tuesday evening")
}

test "looking away from a tab loses neither its unsaved moves nor a half-made reading" {
  set_time_limit(2m)
  tab = open_at(:evening(:monday))
  is_full = each(true, false)
  tab.set_storage_full(is_full)
  tab.click("Sleep on it")
  player.slice(tab)
  tab.click("ring")
  tab.paste("It means", "soup")
  if is_full and each(true, false) {
    tab.set_storage_full(false)
    saves.write(tab, samples.week_until(:evening(:tuesday)), is_heard: false)
  }

  before = tab.screen()
  tab.hide()
  tab.show()
  expect tab.screen() == before and tab.value("It means") == "soup"
}

const apology = "Your saved tale couldn’t be read, so this is a new one."

test "a save that can't be read is owned up to until the first move, and is set aside" {
  set_time_limit(2m)
  spoiled = each(json.encode(samples.week_until(:handbook))[..5000], "soup")
  tab = player.open_stored(spoiled)
  expect tab.is_visible(apology)
  tab.resize(320, 568)
  tab.reload()
  box = tab.bounding_box(css("p", text: apology))
  expect box.x >= 0.0
    and box.x + box.width <= 320.0
    and box.y >= 0.0
    and box.y + box.height <= 568.0

  tab.click("Open the door")
  expect not tab.is_visible(apology)
  if each(false, true) { tab.reload() }
  expect tab.is_visible("Slice the mushroom") and not tab.is_visible(apology)
  for label in ["Start over", "Leave"] { tab.click(label) }
  expect tab.is_visible("Open the door") and not tab.is_visible(apology)
  expect saves.unread_text_in(tab) == spoiled
}

test "whatever was saved, either its tale comes back or the page says that it couldn't, and not both" {
  set_time_limit(5m)
  whole = json.encode(samples.week_until(:visit(:monday, :wren)))
  (text, is_readable) = each(
    (whole, true),
    (`{"seed":11,"moves":[],"edition":"third"}`, true),
    (`{"seed":0}`, true),
    (whole[..each(0, 1, whole.size / 2, whole.size - 1)], false),
    (whole + "}", false),
    (whole.replace("third", "fourth"), false),
    (whole.replace("go_on", "go_back"), false),
    (each("null", "[]", `{}`), false),
  )

  tab = player.open_stored(text)
  expect tab.is_visible(apology) == not is_readable
  expect tab.is_visible("Open the door") == (text != whole)
}

test "nobody is told of a lost tale who had no save, or who has played on since" {
  set_time_limit(5m)
  expect not open_tab("/", browser: "newcomer").is_visible(apology)

  // The first move may not be saved, or may be made in another tab.
  tab = player.open_stored("soup")
  mover = if each(false, true) { open_tab("/") } else { tab }
  expect tab.is_visible(apology)
  tab.set_storage_full(mover == tab)
  mover.click("Open the door")
  for label in ["Start over", "Leave"] { mover.click(label) }
  expect tab.is_visible("Open the door") and not tab.is_visible(apology)
}
