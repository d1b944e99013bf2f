#!/usr/bin/env node
// Saves the longest piece that there can be, on the thickest ice and at the slowest tempo, with
// every rest just too short to be cut.
import assert from "node:assert/strict"
import { withPage } from "../test/chromium.mjs"
import { playUntilMorning, save, takeOverClockAndDownloads } from "../test/player.mjs"

await withPage({ prepare: takeOverClockAndDownloads, limitSeconds: 500 }, async page => {
  await page.evaluate(`localStorage.preferences = '{"tempo": 60, "thickness": "thick"}'
    window.pass = null
    location.reload()`)
  await page.waitFor(`window.pass !== null && document.querySelector(".bird") !== null`)
  await playUntilMorning(page, 20_999, 40_000, 12)
  const began = Date.now()
  await save(page)
  await page.waitFor("savedSizes.length === 1", 200)

  const bytes = await page.evaluate("savedSizes[0]")
  console.log(`Saved ${bytes} bytes in ${Date.now() - began} ms.`)
  assert.equal(Math.round(bytes / 192_000 / 60), 51)
})
