#!/usr/bin/env node
// A page test can hold only the mouse's main button, so this plays the built page with the others.
import assert from "node:assert/strict"
import { setTimeout as sleep } from "node:timers/promises"
import { withPage } from "./chromium.mjs"

const middleOf = (page, place) => page.evaluate(`{
  const box = document.querySelector("#bird-${place}").getBoundingClientRect();
  ({ x: box.x + box.width / 2, y: box.y + box.height / 2 })
}`)

// How many birds are held in the next frame, and how many plucks there have been.
const lookAt = page => page.evaluate(`new Promise(requestAnimationFrame).then(() => ({
  held: document.querySelectorAll(".held").length,
  plucks: 96 - document.querySelectorAll(".frozen").length,
}))`)

await withPage({}, async page => {
  await page.moveMouse(await middleOf(page, 0))
  for (const button of ["left", "right", "left"]) await page.toggleButton(button)
  assert.deepEqual(await lookAt(page), { held: 0, plucks: 1 })

  await sleep(1000)
  await page.toggleButton("right")
  assert.deepEqual(await lookAt(page), { held: 0, plucks: 1 })
})
