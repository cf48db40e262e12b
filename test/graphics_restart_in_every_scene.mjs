#!/usr/bin/env node
// Whatever is on the page when the graphics restart, and whatever it's in the middle of, it ends up
// as it would have without the restart.
import assert from "node:assert/strict"
import { sleep, test } from "./support/chromium.mjs"
import { mondayEvening, odoAtHome, odoIsTold, wholeWeek } from "./support/week.mjs"

const screen = { width: 1280, height: 800 }

const scenes = {
  "the opening page": [[]],
  "a visit's end": [odoIsTold],
  "an objection": [odoAtHome.slice(0, -2)],
  "a reading at home": [odoAtHome, "Watch through the window"],
  "a hearing": [[...odoAtHome, "go_on"]],
  "a ruling": [[...odoAtHome, "go_on"], "Uphold Wren"],
  "the handbook so far": [mondayEvening, "Handbook"],
  "the farewell": [wholeWeek.slice(0, -1), "Let her read for you"],
}

await test("in every kind of scene, each picture comes back as it was", async tab => {
  await tab.useScreen(screen)
  await tab.reduceMotion()
  for (const [name, [moves, label]] of Object.entries(scenes)) {
    await tab.open(moves)
    if (label) await tab.press(label)
    const [pictures, words] = [await tab.pictures(), await tab.texts("body")]
    assert(!pictures.includes("blank"))
    await tab.restartGraphics()
    assert.deepEqual([await tab.pictures(), await tab.texts("body")], [pictures, words], `${name} changed`)
  }
})

async function expectPicturesBecome(tab, expected, message) {
  for (const deadline = Date.now() + 30_000; Date.now() < deadline; await sleep(250)) {
    if (String(await tab.pictures()) === String(expected)) return
  }
  assert.fail(message)
}

// The graphics restart this many milliseconds after the press.
const changes = {
  "a mushroom is drawn": [mondayEvening, "Sleep on it", [0, 150]],
  "the blue comes up": [[...mondayEvening, "go_on"], "Slice the mushroom", [1000]],
  "the map is drawn, and the gossip goes round": [mondayEvening.slice(0, -1), "Go on", [0, 1500]],
}

for (const [name, [moves, label, delays]] of Object.entries(changes)) {
  await test(`the pictures outlast a restart while ${name}`, async tab => {
    await tab.useScreen(screen)
    await tab.reduceMotion()
    await tab.open(moves)
    await tab.press(label)
    const undisturbed = await tab.pictures()

    await tab.send("Emulation.setEmulatedMedia")
    for (const delay of delays) {
      await tab.open(moves)
      const pressed = tab.click(await tab.find(label))
      await sleep(delay)
      await Promise.all([tab.crashGraphics(), pressed])
      await expectPicturesBecome(tab, undisturbed, `they're wrong after a restart ${delay} ms in`)
    }
  })
}
