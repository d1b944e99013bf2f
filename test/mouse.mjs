#!/usr/bin/env node
// A page test can hold only the mouse's main button, so this plays the built page with the others.
import assert from "node:assert/strict"
import { setTimeout as sleep } from "node:timers/promises"
import { birdBoxes, middleOf } from "./boxes.mjs"
import { withPage } from "./chromium.mjs"

// How many birds are held in the next frame, and how many plucks there have been.
const lookAt = page => page.evaluate(`new Promise(requestAnimationFrame).then(() => ({
  held: document.querySelectorAll(".held").length,
  plucks: 96 - document.querySelectorAll(".lit").length,
}))`)

await withPage({}, async page => {
  const [first] = await birdBoxes(page)
  await page.moveMouse(middleOf(first))
  for (const button of ["left", "right", "left"]) await page.toggleButton(button)
  assert.deepEqual(await lookAt(page), { held: 0, plucks: 1 })

  await sleep(1000)
  await page.toggleButton("right")
  assert.deepEqual(await lookAt(page), { held: 0, plucks: 1 })
})

// This presses and lets go of each button once with each set of the others down.
const walk = [..."LLRLLRMLLRLRRMRMMRMLMMRM"]
  .map(letter => ({ L: "left", R: "right", M: "middle" })[letter])

function countMenus() {
  window.menus = 0
  addEventListener("contextmenu", event => { if (!event.defaultPrevented) menus++ })
}

// The main button always goes down on a bird. The rest happens there, on another or in the sky.
await withPage({ prepare: countMenus }, async page => {
  const birds = (await birdBoxes(page)).map(middleOf)
  const spots = [birds[0], birds[11], { x: 300, y: 100 }]
  const expected = { held: 0, plucks: 0 }
  for (const [place, spot] of spots.entries()) {
    for (const [i, button] of walk.entries()) {
      const step = `bird ${place}, step ${i}, ${button}`
      const isGrab = button === "left" && !expected.held
      await page.moveMouse(isGrab ? birds[place] : spot)
      assert.deepEqual(await lookAt(page), expected, `moving to ${step}`)

      await page.evaluate("menus = 0")
      await page.toggleButton(button)
      if (button === "left") {
        expected.plucks += expected.held
        expected.held = 1 - expected.held
      }

      assert.deepEqual(await lookAt(page), expected, step)

      // A menu would take the mouse, and the page would never hear of the release.
      if (expected.held) assert.equal(await page.evaluate("menus"), 0, `a menu at ${step}`)
    }

    const plucksLeft = `document.querySelectorAll("#bird-${place} .lit").length`
    assert.equal(await page.evaluate(plucksLeft), 4)
  }
})
