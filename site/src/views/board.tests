// These read the signs back from the canvas's pixels, and compare them with what villagers say.
import test_tabs { BrowserTab, css }
import ../pictures { Picture }
import ../player { board, color_on_board, is_deep_blue }
import ../rules/ink { Ink }
import ../rules/samples
import ../rules/script { Script }
import ../rules/sign { Sign, recognize }
import ../rules/stain { Spot, mark_radius }
import ../saves

with test_tabs

// This takes some seconds, since the pixels are fetched one by one.
fn sign_painted_at(tab: BrowserTab, spot: Spot) -> Sign? {
  picture = Picture(tab, board())
  recognize(Ink.sampled(point => {
    place = spot.center() + point * mark_radius
    is_blue = point.length() <= 1.0 and is_deep_blue(picture.color_at(place))
    if is_blue { 1.0 } else { -1.0 }
  }))
}

// A villager's green tag is above a mark in the cap, and to the left of one in the stem. The
// reader's at a hearing is larger, and further out.
fn is_pointed_at(tab: BrowserTab, spot: Spot) -> Bool {
  is_hearing = tab.count(css(".parties")) > 0
  (above, beside) = if is_hearing {
    (Point(0.0, -124.0), Point(-152.0, -18.0))
  } else {
    (Point(0.0, -111.0), Point(-128.0, -12.0))
  }

  color = color_on_board(tab, spot.center() + if spot.part == :cap { above } else { beside })
  (color.r, color.g, color.b) == (0x1d, 0x6b, 0x45)
}

// Each sign that's named has to be painted where a villager points, and any exception has to be
// true of the picture. Returns the lines that it checked.
fn expect_named_signs_painted(tab: BrowserTab) -> List<Text> {
  pointed = Spot.all.filter(spot => is_pointed_at(tab, spot))
  painted = pointed.map(spot => sign_painted_at(tab, spot))
  lines = tab.texts(css(".remark, .objection"))
  var named = List<Spot>()
  for line in lines {
    if Sign.all.first_where(each => line.contains("’s {each.with_article()}!")) is some(sign) {
      named.push(
        pointed[painted.find(some(sign)) else panic("nobody points at a painted {sign.name}")]
      )
    } else {
      // A dissent is about the sign that was just named.
      expect line.contains("No, no.")
    }

    spot = named.last() else panic("no sign was named")
    if line.contains("when it lies in") { expect line.contains("lies in the {spot.part.name}") }
    for other in Sign.all.filter(each => line.contains("comes with {each.with_article()}")) {
      expect sign_painted_at(tab, player.spot_of(tab, other.name)) == other
    }
  }

  expect named.sorted_by(spot => Int(spot)) == pointed
  lines
}

test "all week, each sign that a villager names is painted on the mushroom that's shown" {
  set_time_limit(15m)
  var lines = List<Text>(), hearings = 0
  player.play_through(samples.varied_week(), (tab, tale) => {
    checked = if tale.scene is :evening | :handbook { [] } else { expect_named_signs_painted(tab) }
    expect checked.size == tale.beliefs().size
    lines += checked
    if tale.scene is :hearing(_) { hearings += 1 }
  })

  expect hearings > 0
  expect lines.count(line => line.contains("So I must")) == 8
  expect lines.count(line => line.contains("So you must")) == 1
  for kind in ["objects", "No, no.", "when it lies in", "when it comes with"] {
    expect lines.any(line => line.contains(kind))
  }

  for sign in Sign.all { expect lines.any(line => line.contains("{sign.name}!")) }
}

test "a tab that catches up with another paints that one's mushroom, even on the same turn" {
  set_time_limit(5m)
  start = Script { seed: 2, moves: [:go_on], edition: :first }
  tabs = [player.open_saved(start), player.open_saved(start, browser: "another")]

  // With no storage in common, each tab goes its own way, and their fork and ring change places.
  for i, tab in tabs {
    player.pronounce(tab, ["fork", "island"][i], "a journey")
    player.make_move(tab, :go_on)
    player.slice(tab)
  }

  (follower, leader) = (tabs[0], tabs[1])
  expect follower.name_of(board()) != leader.name_of(board())

  for tab in tabs {
    for label in ["ring", "a journey", "Pronounce it"] { tab.click(label) }
  }

  saves.write_text(follower, saves.text_in(leader))
  expect follower.name_of(board()) == leader.name_of(board())
  for sign in [Sign.fork, Sign.ring] {
    expect sign_painted_at(follower, player.spot_of(follower, sign.name)) == sign
  }
}
