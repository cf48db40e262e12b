import test_tabs { BrowserTab, css }
import ../player { make_move, open_saved, press_onward }
import ../rules/rehearsal

with test_tabs

fn accounts(tab: BrowserTab) -> List<Text> {
  tab.texts(css("[aria-label='The Great Quarrels'] li"))
}

fn accounts_so_far(tab: BrowserTab) -> List<Text> {
  tab.click("Handbook")
  listed = accounts(tab)
  expect tab.is_visible("The Great Quarrels") == not listed.is_empty()
  tab.click("Close")
  listed
}

const wednesdays = "Wednesday Odo and Wren, over a fork "
  + "Odo held that it means ‘a coming storm’, so one must be wary. "
  + "Wren held that it means ‘an open door’, so one must be bold."

test "a quarrel is listed once it's answered, with how it ended" {
  set_time_limit(5m)
  (answer, ending) = each(
    ("Uphold Odo", "The oracle upheld Odo."),
    ("Uphold Wren", "The oracle upheld Wren."),
    ("with a moon", "The oracle drew a distinction for Wren: only when it comes with a moon."),
    ("Send them away", "The oracle sent them away."),
  )
  tab = open_saved(rehearsal.odo_against_wren().script)
  expect accounts_so_far(tab).is_empty()
  tab.click(css(".answers button", showing: answer))
  expect accounts_so_far(tab) == ["{wednesdays} {ending}"]
  press_onward(tab)
  tab.reload()
  expect accounts_so_far(tab) == ["{wednesdays} {ending}"]
}

test "on Sunday nobody comes, and the quarrel is listed once the oracle has gone on from it" {
  set_time_limit(2m)
  tab = open_saved(
    rehearsal.unheeding_until(
      tale => tale.day() == :sunday and tale.scene is :home(home) and home.dissent is not none
    ).script
  )
  tab.set_reduced_motion(true)
  press_onward(tab)
  expect tab.texts(css(".remark strong")) == ["Pip:", "Tobias:"]
  expect accounts_so_far(tab).size == 2
  make_move(tab, :go_on)
  expect tab.count(css(".answers")) == 0 and accounts_so_far(tab).size == 3
}

test "the finished handbook ends with every quarrel, and sending them away changes no total" {
  set_time_limit(2m)
  tab = open_saved(rehearsal.unheeding_until(tale => tale.scene is :handbook).script)
  expect accounts(tab) == [
    "{wednesdays} The oracle sent them away.",
    "Friday Wren and Marta, over a moon "
      + "Wren held that it means ‘plenty to share’, so one must be generous. "
      + "Marta held that it means ‘a slow ripening’ when it comes with an island, so one must be patient. "
      + "The oracle sent them away.",
    "Sunday Pip and Tobias, over a ring "
      + "Pip held that it means ‘still water’, so one must be patient. "
      + "Tobias held that it means ‘a journey’, so one must be bold. "
      + "It was never brought to the oracle.",
  ]
  expect tab.texts(css("article h3")).last() == "The Great Quarrels"
  expect tab.texts(css("dl div"))
    == ["Fortunes told 13", "Contradictions 6", "Decided without you 8", "Happy endings 7 of 21"]
  expect tab.is_visible("The Order of the Deliberate Mistake")
}
