#!/usr/bin/env node
// Plays the built page on a screen that's slow to paint, and checks that the sound goes first.
import assert from "node:assert/strict"
import { setTimeout as sleep } from "node:timers/promises"
import { withPage } from "./chromium.mjs"

// This runs in the page. It counts the paintings that begin while a released note is still unsent.
function slowDownAndWatch() {
  Object.assign(window, { messagesSent: 0, isNoteUnsent: false, paintings: 0, heldUp: 0 })
  addEventListener("keyup", ({ code }) => {
    if (document.querySelector(`.held[aria-keyshortcuts=${code.at(-1)}]`)) isNoteUnsent = true
  }, true)

  const postMessage = MessagePort.prototype.postMessage
  MessagePort.prototype.postMessage = function (...message) {
    messagesSent++
    isNoteUnsent = false
    return postMessage.apply(this, message)
  }

  // Each painting of either canvas begins with this.
  const setTransform = CanvasRenderingContext2D.prototype.setTransform
  CanvasRenderingContext2D.prototype.setTransform = function (...matrix) {
    paintings++
    if (isNoteUnsent) heldUp++
    for (const end = performance.now() + 30; performance.now() < end;);
    return setTransform.apply(this, matrix)
  }
}

async function play(page, chord, heldMs) {
  await page.together("keyDown", chord)
  await sleep(heldMs)
  await page.together("keyUp", chord)
  await page.waitFor("!isNoteUnsent")
}

await withPage({ prepare: slowDownAndWatch }, async page => {
  // Two messages load the synth, and the third has its settings. The first note starts the sound.
  await page.waitFor("messagesSent >= 3")
  await play(page, ["KeyP"], 1000)
  await page.evaluate("heldUp = 0")

  for (let i = 0; i < 3; i++) await play(page, ["KeyQ", "KeyW", "KeyE"], 300)

  // Taps and chords of each size go on until birds leave, when the bank plays and the land changes.
  const keys = [..."QWERTYU"].map(letter => `Key${letter}`)
  for (let i = 0; i < 30; i++) await play(page, keys.slice(i % 3, i % 3 + 1 + i % 5), 37 * i % 200)
  assert.equal(await page.evaluate("heldUp"), 0)

  // The picture mustn't stop for good if the audio thread no longer answers.
  await page.evaluate("MessagePort.prototype.postMessage = () => {}")
  await page.press("KeyP", "p")
  await page.waitFor(`paintings > ${await page.evaluate("paintings")} + 20`)
})
