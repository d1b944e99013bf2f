#!/usr/bin/env node
// Page tests can't hear, so this plays the built page in Chromium and listens to what comes out.
import assert from "node:assert/strict"
import { setTimeout as sleep } from "node:timers/promises"
import { withPage } from "./chromium.mjs"

// This runs in the page. It counts what's sent to the audio thread, and taps the speakers.
function eavesdrop() {
  window.messagesSent = 0
  const postMessage = MessagePort.prototype.postMessage
  MessagePort.prototype.postMessage = function (...message) {
    messagesSent++
    return postMessage.apply(this, message)
  }

  const connect = AudioNode.prototype.connect
  AudioNode.prototype.connect = function (target) {
    const ear = new AnalyserNode(this.context, { fftSize: 32768, smoothingTimeConstant: 0 })
    if (target === this.context.destination) connect.call(this, ear)
    window.audio = this.context
    window.loudestHertz = () => {
      const levels = new Float32Array(ear.frequencyBinCount)
      ear.getFloatFrequencyData(levels)
      const peak = Math.max(...levels)
      return peak > -60 ? (levels.indexOf(peak) * this.context.sampleRate) / ear.fftSize : 0
    }
    window.isHeard = hertz => {
      const levels = new Float32Array(ear.frequencyBinCount)
      ear.getFloatFrequencyData(levels)
      const level = levels[Math.round((hertz * ear.fftSize) / this.context.sampleRate)]
      return level > Math.max(-60, Math.max(...levels) - 7)
    }
    // The drizzle never comes near a tick's peak.
    window.isTicking = () => {
      const samples = new Float32Array(ear.fftSize)
      ear.getFloatTimeDomainData(samples)
      return Math.max(...samples) > 0.04
    }
    return connect.call(this, target)
  }
}

await withPage({ prepare: eavesdrop }, async page => {
  await page.waitFor("window.loudestHertz?.() === 0")
  for (const [code, hertz] of [["KeyR", 220], ["KeyO", 440]]) {
    await page.press(code, code.at(-1))
    await page.waitFor(`Math.abs(loudestHertz() - ${hertz}) < 1.5`)
  }

  // Only the bank's bass goes below the lowest bird, so this shows that the accompaniment is heard.
  for (let pluck = 2; pluck <= 8; pluck++) await page.press("KeyO", "O")
  await page.waitFor("[73.42, 82.41, 110, 123.47].some(bass => Math.abs(loudestHertz() - bass) < 1)")

  // While the sound is taken away, as for a phone call, no honks pile up. A key brings it back.
  await page.evaluate("audio.suspend()")
  await sleep(500)
  const sent = await page.evaluate("messagesSent")
  await sleep(1500)
  assert.ok(sent > 0)
  assert.equal(await page.evaluate("messagesSent"), sent)
  await page.press("KeyR", "R")
  await page.waitFor("audio.state === 'running'")
})

// Nothing that's due while the synth is still loading is heard late, once it has loaded.
const earlySounds = {
  "a note": page => page.press("KeyQ", "q"),
  "a voice that's tried": async page => {
    for (const label of ["Tune", "Taxi", "Tune"]) await page.click(label)
  },
  "a bird's whole thaw, and the chimes that are sent ahead as it refreezes": async page => {
    for (let pluck = 1; pluck <= 9; pluck++) await page.press("KeyQ", "q")
    for (const label of ["Tune", "Refreeze and start over"]) await page.click(label)
    await page.waitFor(`document.querySelectorAll(".lit").length === 96`)
  },
}

for (const [name, playEarly] of Object.entries(earlySounds)) {
  console.log(name)
  const loading = Promise.withResolvers()
  const isReachable = path => !path.includes("audio") || loading.promise
  await withPage({ prepare: eavesdrop, isReachable }, async page => {
    // This isn't a bird's key, but it's a gesture, which allows sound.
    await page.press("KeyZ", "z")
    await playEarly(page)
    await sleep(1000)
    loading.resolve(true)
    await page.waitFor("window.audio?.state === 'running'")
    for (let i = 0; i < 10; i++) {
      await sleep(100)
      assert.equal(await page.evaluate("loudestHertz()"), 0)
    }

    await page.press("KeyR", "r")
    await page.waitFor("Math.abs(loudestHertz() - 220) < 1.5")
  })
}

// All that's done in one instant reaches the synth together, and all of it has to be heard.
const keys = (type, letters) => [...letters].map(letter => `document.querySelector("main")
  .dispatchEvent(new KeyboardEvent("${type}", { code: "Key${letter}", bubbles: true }))`).join(";")
const lagoon = [146.8, 164.8, 185, 220, 246.9, 293.7, 329.6, 370, 440, 493.9]
const chords = { WRT: [164.8, 220, 246.9], EQ: [146.8, 185], QWERTYUIOP: lagoon }

for (const [letters, notes] of Object.entries(chords)) {
  console.log(letters)
  await withPage({ prepare: eavesdrop }, async page => {
    await page.waitFor("window.loudestHertz?.() === 0")
    await page.press("KeyZ", "z")

    // The neon tube has no octave in it, so a low bird can't pass for a high one.
    if (notes === lagoon) {
      for (const label of ["Tune", "Neon tube", "Tune"]) await page.click(label)
      await page.waitFor("loudestHertz() > 0")
      await page.waitFor("loudestHertz() === 0")
    }

    await page.evaluate(keys("keydown", letters))
    await page.waitFor("audio.state === 'running'")
    await page.evaluate(keys("keyup", letters))
    await page.waitFor(`[${lagoon}].filter(isHeard).join() === "${notes}"`)
  })
}

// While the audio thread is slow to answer, notes and settings queue up, and none may be lost.
await withPage({ prepare: eavesdrop }, async page => {
  await page.waitFor("window.loudestHertz?.() === 0")
  await page.press("KeyZ", "z")
  await page.evaluate(`document.querySelector("[aria-label=Mute]").click()`)
  await page.evaluate(keys("keydown", "ER"))
  await page.waitFor("audio.state === 'running'")
  await sleep(500)

  await page.evaluate(`const send = MessagePort.prototype.postMessage
    MessagePort.prototype.postMessage = function (...message) {
      MessagePort.prototype.postMessage = send
      window.sendLate = () => send.apply(this, message)
    }`)
  await page.evaluate(keys("keydown", "T"))
  await page.waitFor("'sendLate' in window")
  await page.evaluate(keys("keyup", "ER"))
  await page.evaluate(`document.querySelector("[aria-label=Unmute]").click()`)
  for (const label of ["Tune", "Frost"]) await page.click(label)

  // The notes that try out Frost join the queue too, or they'd drown the others as those fade.
  await sleep(2000)
  await page.evaluate(keys("keyup", "T"))
  await page.evaluate("sendLate()")

  // The F♯ is Lagoon's, and the B♭ is Frost's.
  await page.waitFor("[185, 220, 233.1].every(isHeard)")
})

// Switching the tick on starts the sound by itself. After a reload, touching a bird does.
await withPage({ prepare: eavesdrop }, async page => {
  await page.waitFor("window.isTicking?.() === false")
  await page.press("KeyZ", "z")
  for (const label of ["Tune", "Tick"]) await page.click(label)
  await page.waitFor("isTicking()")

  await page.evaluate("window.isTicking = null; location.reload()")
  await page.waitFor("window.isTicking?.() !== undefined")
  await page.evaluate("audio.suspend()")
  await page.together("keyDown", ["KeyQ"])

  // By now the bird's creak is over.
  await sleep(2000)
  await page.waitFor("isTicking()")
  for (const label of ["Tune", "Tick"]) await page.click(label)
  await sleep(1500)
  await page.waitFor("!isTicking()")
})
