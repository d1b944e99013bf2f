#!/usr/bin/env node
// A page test can't compare whole pictures, so this watches the built page's drizzle.
import assert from "node:assert/strict"
import { birdBoxes } from "./boxes.mjs"
import { withPage } from "./chromium.mjs"
import { settle } from "./picture.mjs"
import { takeOverClockAndDownloads } from "./player.mjs"

// This runs in the page. It finds the middle of a bird's paint, and leaves out the faint drizzle.
function middleOfPaint({ left, top, width, height }) {
  const pen = document.querySelector("#birds").getContext("2d")
  const { data, width: columns } = pen.getImageData(left, top, width, height / 2)
  const xs = []
  for (let i = 0; i < data.length / 4; i++) if (data[4 * i + 3] > 200) xs.push(i % columns)
  return xs.reduce((sum, x) => sum + x) / xs.length
}

for (const isReduced of [true, false]) {
  const when = isReduced ? "with reduced motion" : "with full motion"
  await withPage({ prepare: takeOverClockAndDownloads }, async page => {
    await page.resize(1280, 720)
    if (isReduced) await page.reduceMotion()
    await page.waitFor(`document.querySelector("#land").width === 1280`)
    await settle(page)
    const before = await page.screenshot()
    await page.evaluate("pass(1000)")
    await settle(page)
    assert.equal(await page.screenshot() === before, isReduced, `the pictures ${when}`)

    const [box] = await birdBoxes(page)
    const lean = () => page.evaluate(`(${middleOfPaint})(${JSON.stringify(box)})`)
    const upright = await lean()
    await page.together("keyDown", ["KeyQ"])
    await page.evaluate("pass(700)")
    await settle(page)
    const bentBy = upright - await lean()
    assert.ok(bentBy > 5, `${when}, the first bird bends back by ${bentBy} pixels`)
  })
}
