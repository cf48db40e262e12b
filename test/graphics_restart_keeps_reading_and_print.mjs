#!/usr/bin/env node
// The pictures come back after the browser's graphics restart, and a reading or a print goes on.
import assert from "node:assert/strict"
import { test } from "./support/chromium.mjs"
import { print } from "./support/pdf.mjs"
import { mondayEvening, wholeWeek } from "./support/week.mjs"

const tobiasAtTheDoor = [...mondayEvening, "go_on"]

async function open(tab, moves) {
  await tab.useScreen({ width: 1280, height: 800 })
  await tab.reduceMotion()
  await tab.open(moves)
}

async function expectPicturesBack(tab, count) {
  const before = await tab.pictures()
  assert.equal(before.filter(picture => picture !== "blank").length, count)
  await tab.restartGraphics()
  assert.deepEqual(await tab.pictures(), before)
}

await test("the map and the faces come back, and so does a mushroom that's then sliced", async tab => {
  await open(tab, tobiasAtTheDoor)
  await tab.press("Slice the mushroom")
  const undisturbed = await tab.pictures()

  await open(tab, mondayEvening)
  await expectPicturesBack(tab, 5)
  await tab.press("Sleep on it")
  await expectPicturesBack(tab, 2)
  await tab.press("Slice the mushroom")
  assert.deepEqual(await tab.texts(".signs button"), ["island", "ring", "spiral", "fork"])
  assert.match((await tab.texts(".remark")).join("\n"), /^Wren: “That’s a fork!/m)
  assert.deepEqual(await tab.pictures(), undisturbed)
})

await test("a circle and a meaning that's been typed outlast a restart", async tab => {
  await open(tab, tobiasAtTheDoor)
  for (const label of ["Slice the mushroom", "island"]) await tab.press(label)
  await tab.run(() => document.querySelector("input").focus())
  await tab.send("Input.insertText", { text: "a goat" })
  await expectPicturesBack(tab, 3)
  assert.deepEqual(await tab.texts(".signs [aria-pressed=true]"), ["island"])
  assert.equal(await tab.run(() => document.activeElement.value), "a goat")
})

await test("every picture in the finished handbook comes back, and is in the print", async tab => {
  await open(tab, wholeWeek)
  const count = 7 + (await tab.texts(".chapter :is(h3, h4)")).length
  const before = await print(tab)
  await expectPicturesBack(tab, count)
  assert.deepEqual(await print(tab), before)
  assert.equal(before.reduce((sum, sheet) => sum + sheet.pictures, 0), count)
})
