#!/usr/bin/env node
// A meaning with a right-to-left override in it, and one in Hebrew.
import assert from "node:assert/strict"
import { test } from "./support/chromium.mjs"
import { asSeen, lettersOf, spelled } from "./support/letters.mjs"

async function expectSeen(tab, selector, words) {
  const [letters] = await lettersOf(tab, selector)
  assert.equal(spelled(asSeen(letters)), words.replaceAll(" ", ""))
}

// The last is gimel, shin and final mem, which are seen from the left in the opposite order.
for (const [typed, seen] of [["a \u202eflood", "a flood"], ["\u05d2\u05e9\u05dd", "\u05dd\u05e9\u05d2"]]) {
  await test(`the words round ${encodeURI(typed)} read from left to right, also from a save`, async tab => {
    await tab.useScreen({ width: 1280, height: 800 })
    await tab.reduceMotion()
    await tab.open(["go_on"])
    for (const label of ["Slice the mushroom", "fork", "a coming storm"]) await tab.press(label)
    await tab.run(() => document.querySelector("input").select())
    await tab.send("Input.insertText", { text: typed })
    await tab.press("Pronounce it")
    assert.deepEqual((await tab.savedMoves())[1].pronounce.meaning, { words: typed, counsel: "wary" })

    for (const isReloaded of [false, true]) {
      if (isReloaded) await tab.reload()
      await expectSeen(tab, ".declaration", `You declare that a fork means ‘${seen}’, and that Odo must be wary.`)
      await tab.press("Handbook")
      await expectSeen(tab, "h4", `‘${seen}’ so be wary`)
    }

    for (const label of ["Close", "Go on", "Slice the mushroom", "moon"]) await tab.press(label)
    await expectSeen(tab, "[aria-label='be wary'] button:last-child", seen)
  })
}
