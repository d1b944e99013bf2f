#!/usr/bin/env node
// A page test has only an American keyboard, so this plays the built page on others.
import assert from "node:assert/strict"
import { withPage } from "./chromium.mjs"

const shift = 8

// Each bird's label, and then how many plucks it has left.
const row = `[...document.querySelectorAll(".bird")]
  .map(bird => bird.querySelector("kbd").textContent + bird.querySelectorAll(".lit").length)
  .join(" ")`

await withPage({}, async page => {
  // A French keyboard's top row starts with A and Z and has a dead key, and its Q is a row lower.
  await page.press("KeyA", "q")
  await page.press("KeyQ", "a")
  await page.press("KeyW", "z")
  await page.press("BracketLeft", "Dead")
  await page.press("BracketRight", "$")
  await page.press("BracketRight", "£", shift)
  await page.waitFor(`${row} === "A7 Z7 E8 R8 T8 Y8 U8 I8 O8 P8 [7 $6"`)

  // These are from a Russian keyboard and a German one.
  await page.press("KeyQ", "й")
  await page.press("BracketLeft", "ü")
  await page.waitFor(`${row} === "Й6 Z7 E8 R8 T8 Y8 U8 I8 O8 P8 Ü6 $6"`)
  assert.equal(await page.evaluate(`document.querySelector("#bird-0").ariaKeyShortcuts`), "Й")
})
