import test_tabs { BrowserTab, css }
import ../player { open_at, open_saved, slice }
import ../rules/rehearsal { Rehearsal }
import ../rules/samples { Cue }
import ../rules/sign { Sign }

with test_tabs

// A button grows taller if its name takes a second line, so each is compared with its own size in
// a window that has room to spare.
fn expect_whole_names(tab: BrowserTab, width: Int) {
  tab.resize(1600, 900)
  roomy_buttons = tab.bounding_boxes(css(".signs button"))
  roomy_pictures = tab.bounding_boxes(css(".signs svg"))

  tab.resize(width, 900)
  pictures = tab.bounding_boxes(css(".signs svg"))
  for i, button in tab.bounding_boxes(css(".signs button")) {
    expect button.height.round() == roomy_buttons[i].height.round()
    expect pictures[i].width.round() == roomy_pictures[i].width.round()
    expect 0.0 <= button.x < pictures[i].x and button.x + button.width <= F64(width)
  }

  expect not tab.overflows_horizontally(css(".signs, .signs button, html"))
}

test "on a phone, the names of the second visitor's four signs are whole" {
  set_time_limit(2m)
  var played = Rehearsal()
  played.tell(:odo, :fork, "a coming storm", :wary)
  played.receive(:marta)
  tab = open_saved(played.script)
  slice(tab)
  expect tab.texts(css(".signs button")) == ["moon", "fork", "serpent", "ring"]
  for width in [360, 390, 320] { expect_whole_names(tab, width) }
}

// The text is at its narrowest at 320, and narrow again from 897, where it moves beside the
// picture.
const widths = [320, 340, 375, 414, 440, 480, 540, 640, 896, 897, 940, 1024, 1280]

test "every sign's name is whole at any width, among three signs or four" {
  set_time_limit(5m)
  var seen = Set<Text>()
  visits: List<Cue> = [
    :visit(:monday, :hesper), :visit(:monday, :wren), :visit(:monday, :aldous),
    :visit(:tuesday, :pip),
  ]
  for cue in visits {
    tab = open_at(cue)
    slice(tab)
    for name in tab.texts(css(".signs button")) { seen.add(name) }
    for width in widths { expect_whole_names(tab, width) }
    tab.close()
  }

  expect seen.size == Sign.all.size
}
