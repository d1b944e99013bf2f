#!/usr/bin/env node
// A page test has a frame at least every second, so this holds the built page up for longer.
import assert from "node:assert/strict"
import { withPage } from "./chromium.mjs"
import { starsOf, takeOverClockAndDownloads } from "./player.mjs"

// The five seconds count as one, which puts the fifth pluck at 2,800 ms.
await withPage({ prepare: takeOverClockAndDownloads }, async page => {
  const passing = gaps => gaps.map(ms => `pass(${ms})`)
  for (const gap of [...passing([0, 600, 600, 600]), "holdUp(5000)", ...passing([200, 600, 600])]) {
    await page.evaluate(gap)
    await page.press("KeyQ", "q")
  }

  // The bird reaches the bank on the bar line at step 48, and the sky has four bars.
  const honks = (await starsOf(page, 0)).map(step => (step + 64 - 48) % 64).sort((a, b) => a - b)
  const twoBars = [0, 4, 8, 12, 19, 20, 24, 28]
  assert.deepEqual(honks, [...twoBars, ...twoBars.map(step => step + 32)])
})
