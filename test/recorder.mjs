#!/usr/bin/env node
// The recorder is loaded on demand, so this cuts the built page's connection before saving a piece.
import assert from "node:assert/strict"
import { withPage } from "./chromium.mjs"
import { playUntilMorning, save, takeOverClockAndDownloads } from "./player.mjs"

let isOnline = true

await withPage({ prepare: takeOverClockAndDownloads, isReachable: () => isOnline }, async page => {
  await playUntilMorning(page, 0)
  isOnline = false
  await save(page)
  await page.waitFor(`document.body.innerText.includes("The recorder didn't load.")`)
  assert.deepEqual(await page.evaluate("savedSizes"), [])

  // The notice says to try again, so that has to work.
  isOnline = true
  await save(page)
  await page.waitFor("savedSizes.length === 1 && savedSizes[0] > 20 * 192_000")

  // The next night's piece, which has 19 seconds of rests, takes its place.
  await page.evaluate(`document.querySelector(".morning .primary").click(); pass(6000)`)
  await playUntilMorning(page, 200)
  await save(page)
  await page.waitFor("savedSizes[1] > savedSizes[0] + 16 * 192_000")
})
