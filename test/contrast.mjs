#!/usr/bin/env node
// A page test can't force colors, so this looks at the built page in both high-contrast themes.
import assert from "node:assert/strict"
import { withPage } from "./chromium.mjs"
import { boxesOf, contrast, range, takePicture } from "./picture.mjs"
import { takeOverClockAndDownloads } from "./player.mjs"

const middleOf = box => [box.left + box.width / 2, box.top + box.height / 2]
const spreadOf = luminances => contrast(Math.max(...luminances), Math.min(...luminances))

const pointsIn = ({ left, right, top, bottom }) =>
  range(left, right).flatMap(x => range(top, bottom).map(y => [x, y]))

async function settledPicture(page) {
  await page.evaluate("pass(1)")
  await page.evaluate("Promise.allSettled(document.getAnimations().map(it => it.finished))")
  return takePicture(page)
}

// A mark counts as lit if it's far lighter than the lake below it, and than every spent one.
async function expectMarks(page, place, lit, when) {
  const look = await settledPicture(page)
  const boxes = await boxesOf(page, `#bird-${place} i`)
  const marks = await look(boxes.map(middleOf))
  const [lake] = await look([[boxes.at(-1).left, boxes.at(-1).bottom + 8]])
  const behind = Math.max(lake, ...marks.slice(lit))
  const seen = marks.filter(mark => contrast(mark, behind) >= 4.5).length
  assert.equal(seen, lit, `${when}, bird ${place} shows ${seen} lit marks`)
}

// Each of these stands out from what's behind it.
async function expectPlain(page, selector, count, when) {
  const look = await settledPicture(page)
  const boxes = await boxesOf(page, selector)
  assert.equal(boxes.length, count, selector)
  for (const [i, box] of boxes.entries()) {
    const spread = spreadOf(await look(pointsIn(box)))
    assert.ok(spread >= 4.5, `${when}, number ${i} of ${selector} has a contrast of ${spread}`)
  }
}

for (const theme of ["dark", "light"]) {
  await withPage({ prepare: takeOverClockAndDownloads, limitSeconds: 300 }, async page => {
    await page.resize(1280, 720)
    await page.forceColors(theme)
    for (const code of [...Array(3).fill("KeyQ"), ...Array(7).fill("KeyW")]) {
      await page.press(code, "Unidentified")
    }

    await expectMarks(page, 0, 5, `${theme}, by night`)
    await expectMarks(page, 1, 1, `${theme}, by night`)
    await expectPlain(page, "header button svg", 2, `${theme}, by night`)
  })
}
