import ../rules/edition { latest_edition }
import ../rules/lore { Lore }
import ../rules/samples { reading_for, sighting_of }

test "a villager's pointer has their own name, and goes round just the mark that they speak of" {
  fork = sighting_of(:fork, part: each(:cap, :stem), others: [:ring, :moon, :cross])
  var lore = Lore(latest_edition)
  lore.record(reading_for(:odo, sighting_of(:fork), "rain", companion: :pip))
  pointer = by_villager(lore.interpret(:pip, fork) else panic("Pip was there"))
  expect pointer.tag == "Pip" and pointer.spot == fork.mark().spot
  expect circling.judge(fork.stain, pointer.line) is :one(caught) and caught.index == fork.index
}

test "a reading's circle is tagged with the name of its sign" {
  island = sighting_of(:island, others: [:ring, :moon])
  line = circling.neatly(island.stain, island.index).line
  expect of_reading(Reading { ..reading_for(:odo, island, "rain"), circle: line })
    == Annotation { hand: :oracle, line, spot: island.mark().spot, tag: "an island" }
}

// How far the tag of the longest name reaches from its center, before it's scaled.
const reach = Point(50.0, 15.0)

test "wherever the mark is, the tags at a hearing are on the board, and clear of the other marks" {
  (spot, hand) = (each(Spot.all), each(Hand.reader, Hand.dissenter))
  center = Annotation { hand, line: [], spot, tag: "Aldous" }.tag_center()
  (low, high) = (center - reach * hand.scale, center + reach * hand.scale)
  expect 0.0 < min(low.x, low.y) and max(high.x, high.y) < stain.board_size
  for other in Spot.all.filter(each => each != spot) {
    nearest = Point(other.x.clamp(low.x, high.x), other.y.clamp(low.y, high.y))
    expect nearest.distance_to(other.center()) > mark_radius
  }
}
