#!/usr/bin/env node
// A press counts just if it was made after its button was shown. A slow device hears of a press long
// after it was made, so these are sent late, and say when they were made.
import assert from "node:assert/strict"
import { sleep, test } from "./support/chromium.mjs"
import { odoAtHome, odoIsTold, wholeWeek } from "./support/week.mjs"

const screen = { width: 1280, height: 800, touch: true }
const waysOnward = ".onward, .answers button, footer .choice"

const waysToPress = {
  tap: (tab, place, time) => tab.tap(place, time),
  click: (tab, place, time) => tab.click(place, time),

  async "click that's held until now"(tab, place, time) {
    const button = { ...place, button: "left", clickCount: 1 }
    await tab.send("Input.dispatchMouseEvent", { type: "mousePressed", ...button, timestamp: time / 1000 })
    await tab.send("Input.dispatchMouseEvent", { type: "mouseReleased", ...button })
  },

  async key(tab, { x, y }, time) {
    await tab.run((x, y) => document.elementFromPoint(x, y).closest("button").focus(), x, y)
    const enter = { key: "Enter", windowsVirtualKeyCode: 13, timestamp: time / 1000 }
    await tab.send("Input.dispatchKeyEvent", { type: "keyDown", text: "\r", ...enter })
    await tab.send("Input.dispatchKeyEvent", { type: "keyUp", ...enter })
  },
}

async function state(tab) {
  await tab.settle()
  return [await tab.savedMoves(), await tab.texts("main, dialog")]
}

// Presses a button, and gives a time that's too early for anyone to have seen what came of it.
async function moveOn(tab, label) {
  const [place, before] = [await tab.find(label), await state(tab)]
  const time = Date.now()
  await tab.click(place, time)
  assert.notDeepEqual(await state(tab), before, `“${label}” was seen, and did nothing`)
  return time
}

// Between them, these have every kind of scene and every button that leads from one to another.
const stretches = [[[], 4], [odoAtHome, 11], [wholeWeek.slice(0, -1), 2]]

await test("no button takes a press that was made before it was shown, and each takes one made after", async tab => {
  await tab.useScreen(screen)
  await tab.reduceMotion()
  const pressed = new Set()
  for (const [moves, length] of stretches) {
    await tab.open(moves)
    for (let step = 0; step < length; step++) {
      if ((await tab.texts(".signs")).length > 0) {
        await tab.press((await tab.texts(".signs button"))[0].trim())
        await tab.press("still water")
      }

      const label = (await tab.texts(`${waysOnward}, form .primary`))[0]
      const time = await moveOn(tab, label)
      pressed.add(label.split("“")[0])

      const [next] = await tab.texts(waysOnward)
      if (!next) continue
      const [place, before] = [await tab.find(next), await state(tab)]
      for (const [name, press] of Object.entries(waysToPress)) {
        await press(tab, place, time)
        assert.deepEqual(await state(tab), before, `“${next}” took an early ${name}, after “${label}”`)
      }
    }
  }

  assert.deepEqual([...pressed].sort(), [
    "Go on", "Let her read for you", "Make an exception", "Open the door", "Pronounce it",
    "Sleep on it", "Slice the mushroom", "Unwrap it", "Uphold Odo", "Watch through the window",
  ])
})

await test("a tap that was made before a mushroom was shown doesn't slice it", async tab => {
  await tab.useScreen(screen)
  await tab.open(odoIsTold)
  const time = await moveOn(tab, "Go on")
  const before = await state(tab), board = { x: 400, y: 400 }
  await tab.tap(board, time)
  assert.deepEqual(await state(tab), before)
  await tab.tap(board)
  assert.notDeepEqual(await state(tab), before)
})

await test("a double tap makes one move, even if the page draws between the taps and then stalls", async tab => {
  await tab.useScreen(screen)
  await tab.open([...odoAtHome, "go_on"])
  const place = await tab.find("Send them away"), time = Date.now()
  await tab.tap(place, time)
  await tab.find("Go on")
  await sleep(1000)
  assert.equal(await tab.run(({ x, y }) => document.elementFromPoint(x, y).textContent, place), "Go on")
  await tab.tap(place, time + 450)
  assert.deepEqual((await state(tab))[0], [...odoAtHome, "go_on", { judge: "send_away" }])
})

await test("a tap that was made before Start over asked doesn't answer it", async tab => {
  await tab.useScreen(screen)
  await tab.open(odoIsTold)
  const time = await moveOn(tab, "Start over")
  await tab.until(() => document.getAnimations().length === 0)
  const place = await tab.find("Leave")
  await tab.tap(place, time)
  assert.deepEqual((await state(tab))[0], odoIsTold)
  await tab.tap(place)
  assert.deepEqual((await state(tab))[0], [])
})

await test("a script's click counts at once", async tab => {
  await tab.open(odoAtHome.slice(0, -2))
  await tab.run(async () => {
    document.querySelector(".answers button:last-child").click()
    await new Promise(requestAnimationFrame)
    document.querySelector(".onward").click()
  })
  assert.deepEqual((await state(tab))[0], odoAtHome)
})
