#!/usr/bin/env node
// Tries the touches that a page test can't make, in the built page.
import assert from "node:assert/strict"
import { setTimeout as sleep } from "node:timers/promises"
import { withPage } from "./chromium.mjs"

const feetOf = (page, place) => page.evaluate(`{
  const box = document.querySelector("#bird-${place}").getBoundingClientRect();
  ({ x: box.x + box.width / 2, y: box.bottom - 20 })
}`)

async function tap(page, points) {
  await page.touch("touchStart", points)
  await page.touch("touchEnd")
}

// Each has the plucks that it makes while Tune is closed.
const touches = [
  ["two fingers at once", 2, async page => tap(page, [await feetOf(page, 0), await feetOf(page, 1)])],
  ["a pen", 1, async page => page.tapWithPen(await feetOf(page, 2))],
  ["a near miss, whose click a browser may give to the bird", 1, async page => {
    await page.evaluate(`addEventListener("pointerup", () => {
      document.querySelector("#bird-3").click()
    }, { once: true })`)
    await tap(page, [{ x: 3, y: 841 }])
  }],
]

// None of them may play a bird as it closes Tune.
await withPage({}, async page => {
  await page.resize(390, 844)
  await page.waitFor(`document.querySelector("#land").width === 390`)
  const plucks = `96 - document.querySelectorAll(".frozen").length`
  let expected = 0
  for (const [name, count, touch] of touches) {
    await page.click("Tune")
    await page.waitFor(`document.querySelector(".choices") !== null`)
    await touch(page)
    await page.waitFor(`document.querySelector(".choices") === null`)
    await sleep(1000)
    assert.equal(await page.evaluate(plucks), expected, name)

    await touch(page)
    expected += count
    await page.waitFor(`${plucks} === ${expected}`)
  }
})

// A long press can open a menu, which would take every finger. The mouse keeps its own.
await withPage({}, async page => {
  for (const selector of ["#birds", "h1", ".bird"]) {
    const opensMenu = pointerType => page.evaluate(`{
      const options = { pointerType: "${pointerType}", bubbles: true, cancelable: true }
      document.querySelector("${selector}").dispatchEvent(new PointerEvent("contextmenu", options))
    }`)
    assert.equal(await opensMenu("touch"), false, `a long press on ${selector}`)
    assert.equal(await opensMenu("mouse"), selector !== ".bird", `a right click on ${selector}`)
  }
})
