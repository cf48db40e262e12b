import ../rules/lore { Lore }
import ../rules/samples { reading_for, sighting_of }

test "a villager's pointer has their own name, and goes round just the mark that they speak of" {
  fork = sighting_of(:fork, part: each(:cap, :stem), others: [:ring, :moon, :cross])
  var village = Lore()
  village.record(reading_for(:odo, sighting_of(:fork), "rain", companion: :pip))
  pointer = by_villager(village.interpret(:pip, fork) else panic("Pip was there"))
  expect pointer.tag == "Pip" and pointer.spot == fork.mark().spot
  expect circling.judge(fork.stain, pointer.line) is :one(caught) and caught.index == fork.index
}
