// The moves of a whole week with seed 11, spelled as a save has them.
const say = (index, words, counsel) => ({ pronounce: { index, circle: [], meaning: { words, counsel } } })
const on = "go_on"
const stillWater = say(0, "still water", "patient")
const concede = { answer: "concede" }
const sendAway = { judge: "send_away" }

export const odoIsTold = [on, say(0, "a coming storm", "wary")]

export const mondayEvening = [
  ...odoIsTold, on,
  say(0, "plenty to share", "generous"), on,
  say(3, "an open door", "bold"), on,
]

// Odo is about to read a fork at home, and Wren will dissent.
export const odoAtHome = [
  ...mondayEvening, on,
  say(0, "a slow ripening", "patient"), on,
  say(0, "a slow ripening", "patient"), { answer: { excuse: { shares_with: "island" } } }, on,
  say(0, "a journey", "bold"), on, on,
  say(1, "a false friend", "wary"), concede, on,
]

export const wholeWeek = [
  ...odoAtHome, on, sendAway, on,
  stillWater, concede, on, on,
  stillWater, on, on,
  stillWater, on, on, on, sendAway, on,
  stillWater, concede, on,
  say(1, "a journey", "bold"), on, on, on,
  stillWater, concede, on, on, on, on, on, on, on,
]
