#!/usr/bin/env node
// Saves the longest piece that there can be, on the thickest ice and at the slowest tempo, with
// every rest just too short to be cut.
import assert from "node:assert/strict"
import { withPage } from "../test/chromium.mjs"
import { playUntilMorning, save, takeOverClockAndDownloads } from "../test/player.mjs"

const choices = { tempo: 60, thickness: "thick" }

await withPage({ prepare: takeOverClockAndDownloads, choices, limitSeconds: 500 }, async page => {
  await playUntilMorning(page, 20_999, 40_000, 12)
  const began = Date.now()
  await save(page)
  await page.waitFor("savedSizes.length === 1", 200)

  const bytes = await page.evaluate("savedSizes[0]")
  console.log(`Saved ${bytes} bytes in ${Date.now() - began} ms.`)
  assert.equal(Math.round(bytes / 192_000 / 60), 51)
})
