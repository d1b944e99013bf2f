#!/usr/bin/env node
// A page test can't force colors, so this looks at the built page in both high-contrast themes.
import assert from "node:assert/strict"
import { boxesOf, middleOf } from "./boxes.mjs"
import { withPage } from "./chromium.mjs"
import { contrast, range, settle, takePicture } from "./picture.mjs"
import { takeOverClockAndDownloads } from "./player.mjs"

const spreadOf = luminances => contrast(Math.max(...luminances), Math.min(...luminances))

const inset = ({ left, right, top, bottom }, across, down) =>
  ({ left: left + across, right: right - across, top: top + down, bottom: bottom - down })

const pointsIn = ({ left, right, top, bottom }) =>
  range(left, right).flatMap(x => range(top, bottom).map(y => [x, y]))

async function settledPicture(page) {
  await settle(page)
  return takePicture(page)
}

// A mark counts as lit if it's far lighter than the lake below it, and than every spent one.
async function expectMarks(page, place, lit, when) {
  const look = await settledPicture(page)
  const boxes = await boxesOf(page, `#bird-${place} i`)
  const marks = await look(boxes.map(middleOf).map(({ x, y }) => [x, y]))
  const [lake] = await look([[boxes.at(-1).left, boxes.at(-1).bottom + 8]])
  const behind = Math.max(lake, ...marks.slice(lit))
  const seen = marks.filter(mark => contrast(mark, behind) >= 4.5).length
  assert.equal(seen, lit, `${when}, bird ${place} shows ${seen} lit marks`)
}

// Every button but the birds has an edge that stands out, and so do its icon and its words.
async function expectButtons(page, count, when) {
  const look = await settledPicture(page)
  const buttons = await boxesOf(page, "button:not(.bird)")
  assert.equal(buttons.length, count, when)
  const parts = {
    edge: buttons.map(box => ({ ...inset(box, -2, 12), right: box.left + 3 })),
    face: buttons.map(box => inset(box, 6, 12)),
    icon: await boxesOf(page, "button svg"),
  }

  for (const [part, boxes] of Object.entries(parts)) {
    for (const [i, box] of boxes.entries()) {
      const spread = spreadOf(await look(pointsIn(box)))
      assert.ok(spread >= 4.5, `${when}, ${part} ${i} has a contrast of ${spread}`)
    }
  }
}

// The ring shows which button Space will play.
async function expectFocusRing(page, selector, when) {
  const [box] = await boxesOf(page, selector)
  const edge = pointsIn({ ...inset(box, -6, box.height / 2 - 2), left: box.right - 6 })
  await page.evaluate(`document.querySelector("${selector}").focus({ focusVisible: true })`)
  const focused = await (await settledPicture(page))(edge)
  await page.evaluate("document.activeElement.blur()")
  const unfocused = await (await settledPicture(page))(edge)
  const ring = Math.max(...focused.map((it, i) => spreadOf([it, unfocused[i]])))
  assert.ok(ring >= 3, `${when}, the ring round ${selector} has a contrast of ${ring}`)
}

await withPage({ prepare: takeOverClockAndDownloads, limitSeconds: 400 }, async page => {
  async function pluck(code, times) {
    for (let i = 0; i < times; i++) await page.press(code, "Unidentified")
  }

  async function inBothThemes(when, check) {
    for (const theme of ["dark", "light"]) {
      await page.forceColors(theme)
      await check(`${when}, in a ${theme} theme`)
    }
  }

  await page.resize(1280, 720)
  await pluck("KeyQ", 3)
  await pluck("KeyW", 7)
  await inBothThemes("By night", async when => {
    await expectMarks(page, 0, 5, when)
    await expectMarks(page, 1, 1, when)
    await expectButtons(page, 2, when)
    for (const button of ["#bird-11", "[aria-label=Mute]"]) await expectFocusRing(page, button, when)
  })

  await page.moveMouse(...(await boxesOf(page, "[aria-label=Mute]")).map(middleOf))
  for (let i = 0; i < 2; i++) await page.toggleButton("left")
  await page.click("Tune")
  await inBothThemes("Muted and with Tune open", when => expectButtons(page, 20, when))
  await page.click("Tune")
  await page.moveMouse({ x: 0, y: 0 })

  // The lake is at its lightest for a frozen bird when that's the last one.
  for (const letter of "QWERTYUIOP") await pluck(`Key${letter}`, 8)
  await pluck("BracketLeft", 8)
  await pluck("BracketRight", 1)
  await page.evaluate("pass(3000)")
  await inBothThemes("At first light", when => expectMarks(page, 11, 7, when))

  await pluck("BracketRight", 7)
  await page.evaluate("pass(22_000)")
  await inBothThemes("By day", when => expectButtons(page, 4, when))
})
