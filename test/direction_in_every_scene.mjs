#!/usr/bin/env node
// Whatever meanings hold, the page's own words are seen in the order that they're written, and
// each meaning keeps between its quotation marks.
import assert from "node:assert/strict"
import { test } from "./support/chromium.mjs"
import { asSeen, lettersOf, spelled } from "./support/letters.mjs"
import { mondayEvening, odoAtHome, odoIsTold, wholeWeek } from "./support/week.mjs"

const controls = [..."\u061c\u200e\u200f\u202a\u202b\u202c\u202d\u202e\u2066\u2067\u2068\u2069"]
const paragraphEnds = [..."\u001c\u0085\u2029"]
const hebrew = [..."\u05d0\u05d1\u05d2\u05d3\u05d4\u05d5\u05d6\u05d7"]
const pieces = [...controls, ...paragraphEnds, "\u05e9", "\u0645\u0637\u0631", "\u0663", "3", "rain", " ", "(", ")", "!"]

let seed = 1
const draw = items => items[(seed = seed * 48271 % 2147483647) % items.length]
const drawn = () => Array.from({ length: 4 }, () => draw(pieces)).join("")

// Each gives the words of a week's nth meaning.
const spellings = {
  Hebrew: n => hebrew[n].repeat(3),
  "Hebrew and figures": n => n % 2 ? `${n} goats` : `\u2029${hebrew[n]}!`,
  "a stray end, and then an override": n => `\u2069\u202c${n} \u202eflood`,
  "drawn at random": n => `${drawn()}${n}${drawn()}`,
  "drawn again": n => `${drawn()}${hebrew[n]}${drawn()}`,
}

// The moves up to a scene, what to press there, and what has to be among the sentences that quote.
const scenes = [
  [odoIsTold, [], /^Youdeclare/],
  [mondayEvening, [], /tells/],
  [odoAtHome.slice(0, -2), [], /Butthat’s/],
  [odoAtHome, ["Watch through the window"], /No,no/],
  [[...odoAtHome, "go_on"], [], /^Drawadistinction/],
  [[...odoAtHome, "go_on"], ["Uphold Odo"], /^Youuphold/],
  [wholeWeek.slice(0, -9), ["Slice the mushroom", "moon"], /^Sofar.*’,‘/],
  [wholeWeek, [], /heldthat/],
]

const wordsIn = move => move.pronounce?.meaning.words
const meanings = [...new Set(wholeWeek.map(wordsIn).filter(Boolean))]

// How a meaning is ordered within itself is its own affair, so all of its letters count as one.
function masked(letters) {
  let isQuoted = false
  return letters.map(each => {
    if (each.letter === "’") isQuoted = false
    const letter = isQuoted ? "#" : each.letter
    if (each.letter === "‘") isQuoted = true
    return { ...each, letter }
  })
}

for (const [name, spell] of Object.entries(spellings)) {
  await test(`no sentence is turned round by meanings that are ${name}`, async tab => {
    await tab.useScreen({ width: 1280, height: 800 })
    await tab.reduceMotion()
    const words = meanings.map((_, n) => spell(n))
    for (const [moves, labels, wanted] of scenes) {
      const respelled = JSON.parse(JSON.stringify(moves))
      for (const move of respelled.filter(wordsIn)) move.pronounce.meaning.words = words[meanings.indexOf(wordsIn(move))]
      await tab.open(respelled)
      for (const label of labels) await tab.press(label)

      const sentences = (await lettersOf(tab, "p, h4, button")).map(masked).filter(letters => spelled(letters).includes("‘"))
      assert(sentences.some(letters => wanted.test(spelled(letters))), `nothing matches ${wanted}`)
      for (const letters of sentences) assert.equal(spelled(asSeen(letters)), spelled(letters))
    }
  })
}
