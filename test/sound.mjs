#!/usr/bin/env node
// Page tests can't hear, so this plays the built page in Chromium and listens to what comes out.
import assert from "node:assert/strict"
import { setTimeout as sleep } from "node:timers/promises"
import { withPage } from "./chromium.mjs"

// This runs in the page. It counts what's sent to the audio thread, and taps the speakers.
function eavesdrop() {
  window.messagesSent = 0
  const postMessage = MessagePort.prototype.postMessage
  MessagePort.prototype.postMessage = function (...message) {
    messagesSent++
    return postMessage.apply(this, message)
  }

  const connect = AudioNode.prototype.connect
  AudioNode.prototype.connect = function (target) {
    const ear = new AnalyserNode(this.context, { fftSize: 32768, smoothingTimeConstant: 0 })
    if (target === this.context.destination) connect.call(this, ear)
    window.audio = this.context
    window.loudestHertz = () => {
      const levels = new Float32Array(ear.frequencyBinCount)
      ear.getFloatFrequencyData(levels)
      const peak = Math.max(...levels)
      return peak > -60 ? (levels.indexOf(peak) * this.context.sampleRate) / ear.fftSize : 0
    }
    return connect.call(this, target)
  }
}

await withPage({ prepare: eavesdrop }, async page => {
  await page.waitFor("window.loudestHertz?.() === 0")
  for (const [code, hertz] of [["KeyR", 220], ["KeyO", 440]]) {
    await page.press(code, code.at(-1))
    await page.waitFor(`Math.abs(loudestHertz() - ${hertz}) < 1.5`)
  }

  // Only the bank's bass goes below the lowest bird, so this shows that the accompaniment is heard.
  for (let pluck = 2; pluck <= 8; pluck++) await page.press("KeyO", "O")
  await page.waitFor("[73.42, 82.41, 110, 123.47].some(bass => Math.abs(loudestHertz() - bass) < 1)")

  // While the sound is taken away, as for a phone call, no honks pile up. A key brings it back.
  await page.evaluate("audio.suspend()")
  await sleep(500)
  const sent = await page.evaluate("messagesSent")
  await sleep(1500)
  assert.ok(sent > 0)
  assert.equal(await page.evaluate("messagesSent"), sent)
  await page.press("KeyR", "R")
  await page.waitFor("audio.state === 'running'")
})

// What's played while the synth is still loading doesn't all come at once when it has loaded.
const loading = Promise.withResolvers()
const isReachable = path => !path.includes("audio") || loading.promise
await withPage({ prepare: eavesdrop, isReachable }, async page => {
  await page.press("KeyQ", "q")

  await sleep(1500)
  loading.resolve(true)
  await page.waitFor("window.audio?.state === 'running'")
  for (let i = 0; i < 15; i++) {
    assert.equal(await page.evaluate("loudestHertz()"), 0)
    await sleep(100)
  }

  await page.press("KeyR", "r")
  await page.waitFor("Math.abs(loudestHertz() - 220) < 1.5")
})
