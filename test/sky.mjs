#!/usr/bin/env node
// A page test sees only a canvas's own colors, so this looks at the morning with all that's over it.
import assert from "node:assert/strict"
import { boxesOf } from "./boxes.mjs"
import { withPage } from "./chromium.mjs"
import { contrast, range, takePicture } from "./picture.mjs"
import { playUntilMorning, takeOverClockAndDownloads } from "./player.mjs"

const lightness = luminance => 116 * Math.cbrt(luminance) - 16

// These are the luminances of the names and of a star's middle.
const ink = 0.89
const starlight = 0.94

await withPage({ prepare: takeOverClockAndDownloads }, async page => {
  await playUntilMorning(page, 0)
  await page.evaluate("Promise.allSettled(document.getAnimations().map(it => it.finished))")
  for (const [width, height, shore] of [[1280, 720, 331], [390, 844, 312]]) {
    await page.resize(width, height)
    await page.waitFor(`document.querySelector("#land").width === ${width}`)
    const look = await takePicture(page)
    const column = (x, from, to) => look(range(from, to).map(y => [x, y]))

    const middle = shore - 0.13 * height
    const sun = await column(width / 2, middle - 0.07 * height + 2, middle)
    assert.ok(sun.every(it => it > 0.85 && it === sun.at(-1)), `the sun at ${width}: ${sun}`)

    // Down to the hills, no ten pixels differ by more than a twelfth of the way from black to white.
    const sky = (await column(width - 3, 0, shore - 0.155 * height)).map(lightness)
    const steepest = Math.max(...sky.slice(10).map((it, y) => Math.abs(it - sky[y])))
    assert.ok(steepest < 100 / 12, `the sky at ${width} has a step of ${steepest}`)

    const names = await boxesOf(page, ".stars text")
    const beside = await look(names.map(name => [name.left - 2, name.top + name.height / 2]))
    const worstName = contrast(ink, Math.max(...beside))
    assert.ok(names.length === 12 && worstName >= 4.5, `a name at ${width} has only ${worstName}`)

    // The sky is at its lightest under the lowest row, just over the sun.
    const [lowest] = await boxesOf(page, ".staff")
    const worstStar = contrast(starlight, ...await look([[width / 2 - 3, lowest.bottom + 2]]))
    assert.ok(worstStar >= 3, `a star at ${width} has only ${worstStar}`)
  }
})
