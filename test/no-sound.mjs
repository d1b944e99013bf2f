#!/usr/bin/env node
// Takes the sound away from the built page in four ways, and looks for the notice.
import assert from "node:assert/strict"
import { withPage } from "./chromium.mjs"
import { playUntilMorning, takeOverClockAndDownloads } from "./player.mjs"

const faults = {
  "no Web Audio": { prepare: () => delete window.AudioContext },
  "no https": { prepare: () => Object.defineProperty(window, "isSecureContext", { value: false }) },
  "the synth doesn't load": { isReachable: path => !path.includes("audio") },
  "the browser refuses an audio context": {
    prepare: () => {
      window.AudioContext = function () { throw new DOMException("Refused", "NotSupportedError") }
    },
  },
}

const isNoticeShown = `[...document.querySelectorAll("[role=alert]")]
  .some(alert => alert.checkVisibility() && alert.textContent.includes("won't make the sound"))`

// The notice is in every frame, from one night to the next.
const { isReachable } = faults["the synth doesn't load"]
await withPage({ isReachable, prepare: takeOverClockAndDownloads }, async page => {
  await page.waitFor(isNoticeShown)
  await page.evaluate(`window.framesWithout = 0
    requestAnimationFrame(function look() {
      if (!${isNoticeShown}) framesWithout++
      requestAnimationFrame(look)
    })`)

  await playUntilMorning(page, 0)
  await page.evaluate(`document.querySelector(".morning .primary").click(); pass(6000)`)
  await page.waitFor(`document.querySelectorAll(".lit").length === 96`)
  assert.equal(await page.evaluate("framesWithout"), 0)
})

for (const [name, fault] of Object.entries(faults)) {
  console.log(name)
  await withPage(fault, async page => {
    await page.waitFor(isNoticeShown)

    // The birds can still be played.
    await page.press("KeyQ", "q")
    await page.waitFor(`document.querySelectorAll(".lit").length === 95 && ${isNoticeShown}`)

    for (let pluck = 2; pluck <= 8; pluck++) await page.press("KeyQ", "q")
    await page.waitFor(`document.querySelectorAll(".free").length === 1 && ${isNoticeShown}`)
  })
}
