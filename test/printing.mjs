#!/usr/bin/env node
// The handbook so far, on paper.
import assert from "node:assert/strict"
import { test } from "./support/chromium.mjs"
import { print } from "./support/pdf.mjs"
import { wholeWeek } from "./support/week.mjs"

const screen = { width: 1280, height: 800 }
const wordsOf = sheets => sheets.map(sheet => sheet.words).join("")

await test("over the finished handbook, it's printed alone, with no button or blank page", async tab => {
  await tab.useScreen(screen)
  await tab.open(wholeWeek)
  const finished = await print(tab)
  await tab.press("Handbook")
  const sheets = await print(tab), words = wordsOf(sheets)
  assert.doesNotMatch(words, /Close/)
  assert.match(words, /^Thehandbooksofar/)
  assert.deepEqual(
    words.match(/The(Fork|Ring|Island|Cross|Moon|Spiral|GreatQuarrels)/g),
    ["TheFork", "TheRing", "TheIsland", "TheCross", "TheMoon", "TheSpiral", "TheGreatQuarrels"],
  )
  assert(sheets.every(sheet => sheet.words !== ""))

  await tab.press("Close")
  assert.deepEqual(await print(tab), finished)
  assert.match(finished[0].words, /TheTrueandAncientArtoftheBlueMushroom/)
})
