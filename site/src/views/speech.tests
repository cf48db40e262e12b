// A suspicious player writes down what the page shows each villager hearing, and holds all that
// they say against it. The notebook is filled from the page's text alone.
import test_tabs { BrowserTab, css }
import ../player
import ../rules/samples

with test_tabs

// The words in which a villager is entitled to cite a reading of a sign.
data Citation { villager: Text, sign: Text, words: Text }

type Notebook { citations: List<Citation> = [], checked: Int = 0 }

fn between(line: Str, before: Str, after: Str) -> Text {
  (_, some(rest)) = line.cut_text(before) else panic("the line isn't of this kind")
  rest.cut_text(after).0
}

fn Notebook.note_reading(edit self, tab: BrowserTab) {
  line = tab.texts(css(".declaration"))[0]
  sign = between(line, "You declare that ", " means ")
  lesson = "that it means {between(line, " means ", ", and that ")}"
  day = tab.texts(css("[aria-current=true]"))[0]
  client: Text = tab.texts(css(".opening h2"))[0].cut(' ').0
  @citations.push(Citation { villager: client, sign, words: "On {day} you told me {lesson}" })

  setting = tab.texts(css(".setting"))[0]
  if not setting.ends_with("alone") {
    villager = between(setting, "has come with ", ",")
    @citations.push(Citation {
      villager,
      sign,
      words: "On {day} I heard you tell {client} {lesson}",
    })
  }
}

fn Notebook.note_ruling(edit self, tab: BrowserTab) {
  line = tab.texts(css(".declaration"))[0]
  if line.starts_with("You send") { return }

  sign = between(line, "declare that ", " means ")
  day = tab.texts(css("[aria-current=true]"))[0]
  words = "On {day} you told me that it means {between(line, " means ", ", so one must")}"
  for villager in tab.texts(css(".opening h2"))[0].split_text(" and ") {
    @citations.push(Citation { villager, sign, words })
  }
}

fn Notebook.note_gossip(edit self, line: Str) {
  lesson = between(line, " means ", ".").cut_text(", so one must").0
  @citations.push(Citation {
    villager: between(line, " tells ", " that "),
    sign: between(line, " that ", " means "),
    words: "{between(line, ", ", " tells ")} told me that it means {lesson}",
  })
}

fn Notebook.check_remarks(edit self, tab: BrowserTab) {
  var sign = ""
  for line in tab.texts(css(".remark, .objection")) {
    if not line.contains("No, no.") { sign = between(line, "hat’s ", "!") }

    // A citation has to end where the lesson did, so that a condition can't be added to it.
    said = line.replace("the oracle", "you").replace(",", ".").replace("!", ".")
    expect @citations.any(
      each => line.starts_with(each.villager)
        and each.sign == sign
        and said.contains("{each.words}.")
    )
    @checked += 1
  }
}

test "all week, villagers cite only what the page showed them hearing" {
  set_time_limit(10m)
  var notebook = Notebook {}, tellings_shown = 0, beliefs = 0, has_cited_hearing = false
  week = each(samples.varied_week(), samples.week_until(:handbook), samples.litigious_week())
  player.play_through(week, (tab, tale) => {
    if tale.scene is :aftermath(_) { notebook.note_reading(tab) }
    if tale.scene is :judged(_) { notebook.note_ruling(tab) }
    for line in tab.texts(css(".telling")) {
      notebook.note_gossip(line)
      tellings_shown += 1
    }

    notebook.check_remarks(tab)
    beliefs += tale.beliefs().size
    if tale.beliefs().any(belief => belief.source.is_from_hearing) { has_cited_hearing = true }
    expect tellings_shown == tale.lore.tellings.size and notebook.checked == beliefs
  })

  expect notebook.checked > 20 and tellings_shown > 20
  expect has_cited_hearing == (week == samples.litigious_week())
}
