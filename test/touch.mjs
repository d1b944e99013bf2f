#!/usr/bin/env node
// Tries the touches that a page test can't make, in the built page.
import assert from "node:assert/strict"
import { setTimeout as sleep } from "node:timers/promises"
import { birdBoxes, middleOf } from "./boxes.mjs"
import { withPage } from "./chromium.mjs"

async function tap(page, points) {
  await page.touch("touchStart", points)
  await page.touch("touchEnd")
}

// Each has the plucks that it makes while Tune is closed.
const touches = [
  ["two fingers at once", 2, (page, feet) => tap(page, [feet[0], feet[1]])],
  ["a pen", 1, (page, feet) => page.tapWithPen(feet[2])],
  ["a near miss, whose click a browser may give to the bird", 1, async page => {
    await page.evaluate(`addEventListener("pointerup", () => {
      document.querySelector("#bird-3").click()
    }, { once: true })`)
    await tap(page, [{ x: 3, y: 841 }])
  }],
]

// None of them may play a bird as it closes Tune.
await withPage({}, async page => {
  await page.resize(390, 844)
  await page.waitFor(`document.querySelector("#land").width === 390`)
  const feet = (await birdBoxes(page)).map(box => ({ ...middleOf(box), y: box.bottom - 20 }))
  const plucks = `96 - document.querySelectorAll(".lit").length`
  let expected = 0
  for (const [name, count, touch] of touches) {
    await page.click("Tune")
    await page.waitFor(`document.querySelector(".choices") !== null`)
    await touch(page, feet)
    await page.waitFor(`document.querySelector(".choices") === null`)
    await sleep(1000)
    assert.equal(await page.evaluate(plucks), expected, name)

    await touch(page, feet)
    expected += count
    await page.waitFor(`${plucks} === ${expected}`)
  }
})

// A long press can open a menu, which would take every finger. The mouse keeps its own.
await withPage({}, async page => {
  for (const selector of ["#birds", "h1", ".bird"]) {
    const opensMenu = pointerType => page.evaluate(`{
      const options = { pointerType: "${pointerType}", bubbles: true, cancelable: true }
      document.querySelector("${selector}").dispatchEvent(new PointerEvent("contextmenu", options))
    }`)
    assert.equal(await opensMenu("touch"), false, `a long press on ${selector}`)
    assert.equal(await opensMenu("mouse"), selector !== ".bird", `a right click on ${selector}`)
  }
})
