#!/usr/bin/env node
// Takes the sound away from the built page in four ways, and looks for the notice.
import { withPage } from "./chromium.mjs"

const faults = {
  "no Web Audio": { prepare: () => delete window.AudioContext },
  "no https": { prepare: () => Object.defineProperty(window, "isSecureContext", { value: false }) },
  "the synth doesn't load": { isReachable: path => !path.includes("audio") },
  "the browser refuses an audio context": {
    prepare: () => {
      window.AudioContext = function () { throw new DOMException("Refused", "NotSupportedError") }
    },
  },
}

const isNoticeShown = `[...document.querySelectorAll("[role=alert]")]
  .some(alert => alert.checkVisibility() && alert.textContent.includes("won't make the sound"))`

for (const [name, fault] of Object.entries(faults)) {
  console.log(name)
  await withPage(fault, async page => {
    await page.waitFor(isNoticeShown)

    // The birds can still be played.
    await page.press("KeyQ", "q")
    await page.waitFor(`document.querySelectorAll(".frozen").length === 95 && ${isNoticeShown}`)

    for (let pluck = 2; pluck <= 8; pluck++) await page.press("KeyQ", "q")
    await page.waitFor(`document.querySelectorAll(".free").length === 1 && ${isNoticeShown}`)
  })
}
