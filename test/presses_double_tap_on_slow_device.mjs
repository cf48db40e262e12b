#!/usr/bin/env node
// A double tap on “Go on”, where the hearing that follows is slow to draw.
import assert from "node:assert/strict"
import { sleep, test } from "./support/chromium.mjs"
import { odoAtHome } from "./support/week.mjs"

const phone = { width: 390, height: 844, ratio: 3, touch: true }
const tablet = { width: 1280, height: 800, touch: true }

async function doubleTapGoOn(tab, screen, slowdown, gap) {
  await tab.useScreen(screen)
  await tab.open(odoAtHome)
  await tab.press("Watch through the window")
  const place = await tab.find("Go on")
  await tab.send("Emulation.setCPUThrottlingRate", { rate: slowdown })
  const start = Date.now()
  await Promise.all([tab.tap(place, start), sleep(gap).then(() => tab.tap(place, start + gap))])
  await tab.until(() => document.querySelector(".parties") !== null)
  await tab.settle()
  await sleep(1000)
}

async function expectHearingWaits(tab) {
  assert.deepEqual(await tab.texts(".opening h2, .declaration"), ["Odo and Wren"])
  assert.equal((await tab.texts(".answers button")).length, 7)
  assert.deepEqual(await tab.savedMoves(), [...odoAtHome, "go_on"])
}

for (const [screen, slowdown, gap] of [[phone, 4, 180], [phone, 4, 300], [phone, 2, 180], [tablet, 4, 180]]) {
  await test(`the hearing waits, at ${screen.width} wide, slowed ${slowdown} times, with taps ${gap} ms apart`, async tab => {
    await doubleTapGoOn(tab, screen, slowdown, gap)
    await expectHearingWaits(tab)
    await tab.send("Emulation.setCPUThrottlingRate", { rate: 1 })
    await tab.reload()
    await expectHearingWaits(tab)
    await tab.press("Handbook")
    assert.deepEqual(await tab.texts("dialog h3"), ["The Fork", "The Island", "The Moon", "The Spiral"])
  })
}

await test("once the hearing has been seen, one tap answers it", async tab => {
  await doubleTapGoOn(tab, phone, 4, 180)
  await expectHearingWaits(tab)
  await tab.tap(await tab.find("Uphold Odo"))
  await tab.until(() => document.querySelector(".declaration") !== null)
  assert.deepEqual(await tab.texts(".declaration"), [
    "You uphold Odo, and declare that a fork means ‘a coming storm’, so one must be wary.",
  ])
})
