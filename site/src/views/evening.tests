import test_tabs { BrowserTab, TestColor, css, wait }
import ../pictures { Picture }
import ../player { open_at, open_saved }
import ../rules/point { Point }
import ../rules/rehearsal

with test_tabs

fn map_in(tab: BrowserTab) -> Picture { Picture(tab, css("#village")) }

// On Monday, Hesper was read a ring, Wren a moon and Aldous a serpent.
test "the evening shows who told what to whom, and what each house now knows" {
  set_time_limit(2m)
  tab = open_at(:evening(:monday))
  wait(6s)
  expect tab.texts(css(".telling")) == [
    "Through the hedge, Wren tells Aldous that a moon means ‘a slow ripening’.",
    "While winding wool, Hesper tells Tobias that a ring means ‘a false friend’.",
    "In strictest confidence, Aldous tells Hesper that a serpent means ‘an open door’.",
    "Halfway over the river, Tobias tells Marta that a ring means ‘a false friend’.",
  ]
  expect tab.name_of(css("#village"))
    == "The village at night. Marta knows the ring. Odo knows no signs. "
      + "Wren knows the moon. Tobias knows the ring. Hesper knows the ring and the serpent. "
      + "Aldous knows the moon and the serpent. Pip knows no signs."

  // A rumor has landed on Marta's roof and not on Wren's, and Marta has chalked a ring but Odo
  // hasn't.
  map = map_in(tab)
  expect map.color_at(Point(606.0, 351.0)).r > 240 and map.color_at(Point(528.0, 181.0)).r < 150
  expect map.color_at(Point(626.0, 505.0)).b > 200 and map.color_at(Point(112.0, 509.0)).b < 150
}

test "an evening lists only that night's gossip, and leads to the next day" {
  set_time_limit(2m)
  tab = open_at(:evening(:tuesday))
  expect tab.count(css(".telling")) == 4 and tab.is_visible("Tuesday evening")
  tab.click("Sleep on it")
  expect tab.texts(css("[aria-current=true]")) == ["Wednesday"]
}

test "gossip gives the counsel to someone who knew the same words with another" {
  set_time_limit(2m)
  lines = open_saved(rehearsal.rainy_monday().script).texts(css(".telling"))
  expect lines[0] == "Above the din of the mill, Odo tells Aldous that a fork means ‘rain’."
  expect lines[2]
    == "Through the hedge, Wren tells Odo that a fork means ‘rain’, so one must be bold."
}

fn is_spark(color: TestColor) -> Bool { (color.r, color.g, color.b) == (0xe9, 0xc4, 0x6f) }

test "the trail from Wren to Odo keeps off Hesper's name and her sign" {
  set_time_limit(5m)
  tab = open_saved(rehearsal.rainy_monday().script)
  wait(6s)
  map = map_in(tab)
  for (left, top, right, bottom) in [(156, 297, 224, 320), (168, 327, 192, 351)] {
    for x in left..right by 3 {
      for y in top..bottom by 3 { expect not is_spark(map.color_at(Point(F64(x), F64(y)))) }
    }
  }
}

test "the trail from Wren to Odo shows all the way from one house to the other" {
  set_time_limit(5m)
  played = rehearsal.rainy_monday()
  tab = open_saved(played.script)
  wait(6s)
  labels = Villager.all.flat_map(villager => {
    village.room_for_labels(villager, played.tale.lore.signs_known_by(villager).size)
  })

  map = map_in(tab)
  for spark in village.trail_between(:wren, :odo, labels).sparks() {
    color = map.color_at(spark.center)
    expect color.r > 170 and color.r > color.b + 40
  }
}
