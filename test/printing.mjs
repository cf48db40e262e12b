#!/usr/bin/env node
// The handbook so far, on paper.
import assert from "node:assert/strict"
import { test } from "./support/chromium.mjs"
import { print } from "./support/pdf.mjs"
import { odoAtHome, wholeWeek } from "./support/week.mjs"

const screen = { width: 1280, height: 800 }
const wordsOf = sheets => sheets.map(sheet => sheet.words).join("")

await test("over the finished handbook, it's printed alone, with no button or blank page", async tab => {
  await tab.useScreen(screen)
  await tab.open(wholeWeek)
  const finished = await print(tab)
  await tab.press("Handbook")
  const sheets = await print(tab), words = wordsOf(sheets)
  assert.doesNotMatch(words, /Close/)
  assert.match(words, /^Thehandbooksofar/)
  assert.deepEqual(
    words.match(/The(Fork|Ring|Island|Cross|Moon|Spiral|GreatQuarrels)/g),
    ["TheFork", "TheRing", "TheIsland", "TheCross", "TheMoon", "TheSpiral", "TheGreatQuarrels"],
  )
  assert(sheets.every(sheet => sheet.words !== ""))

  await tab.press("Close")
  assert.deepEqual(await print(tab), finished)
  assert.match(finished[0].words, /TheTrueandAncientArtoftheBlueMushroom/)
})

// There's nothing in it, then one meaning in the oracle's own words, then chapters, then a quarrel.
const goat = { pronounce: { index: 0, circle: [], meaning: { words: "a goat", counsel: "bold" } } }
const tales = [["go_on"], ["go_on", goat], odoAtHome, [...odoAtHome, "go_on", { judge: "send_away" }]]

// Only which letters there are is compared, since a stamp is printed after the words round it.
const sorted = words => [...words.toUpperCase().replace(/\s/g, "")].sort().join("")

await test("whatever its length and the paper's, all that's printed is its prose, and every sheet has some", async tab => {
  await tab.useScreen(screen)
  for (const moves of tales) {
    await tab.open(moves)
    await tab.press("Handbook")
    const prose = (await tab.texts("dialog :is(h2, h3, h4, p)")).join("")

    // This closes in on the paper that's only just too short, where a margin could spill over.
    for (let [tooShort, enough] = [2, 34]; enough - tooShort > 0.1;) {
      const paperHeight = (tooShort + enough) / 2
      const sheets = await print(tab, { paperHeight })
      if (sheets.length > 1) tooShort = paperHeight
      else enough = paperHeight

      const occasion = `after ${moves.length} moves, on paper ${paperHeight} inches high`
      assert(sheets.every(sheet => sheet.words !== "" || sheet.pictures > 0), `a sheet is blank ${occasion}`)
      assert.equal(sorted(wordsOf(sheets)), sorted(prose), `other words are printed ${occasion}`)
    }
  }
})
