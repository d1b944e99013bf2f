#!/usr/bin/env node
// Listens to the tick in the built page's output, and plays along with it after a hiccup. This goes
// in real time, so it needs a machine that isn't busy.
import assert from "node:assert/strict"
import { setTimeout as sleep } from "node:timers/promises"
import { withPage } from "../test/chromium.mjs"
import { starsOf } from "../test/player.mjs"

// This runs on the audio thread. A tick stands well above the drizzle, and a high one crosses zero
// more often.
function defineEar() {
  registerProcessor("ear", class extends AudioWorkletProcessor {
    began = -Infinity
    last = 0
    process([[samples = []]]) {
      for (const [i, sample] of samples.entries()) {
        const frame = currentFrame + i
        if (Math.abs(sample) > 0.02 && frame > this.began + 4800) {
          Object.assign(this, { began: frame, crossings: 0 })
        }

        if (sample * this.last < 0) this.crossings++
        this.last = sample
        if (frame === this.began + 480) {
          this.port.postMessage({ ms: this.began / 48, isHigh: this.crossings > 90 })
        }
      }
      return true
    }
  })
}

// This runs in the page.
function eavesdrop() {
  window.ticks = []
  const connect = AudioNode.prototype.connect
  AudioNode.prototype.connect = function (target) {
    window.audio = this.context
    window.listen = async () => {
      await audio.audioWorklet.addModule("/ear.js")
      const ear = new AudioWorkletNode(audio, "ear", { numberOfOutputs: 0 })
      ear.port.onmessage = ({ data }) => ticks.push(data)
      connect.call(this, ear)
    }
    return connect.call(this, target)
  }
}

// This runs in the page. It plucks on eight ticks running, from the next high one.
async function playAlong(tempo, errors) {
  const until = time => new Promise(resolve => setTimeout(resolve, time - performance.now()))
  const lags = []
  for (let i = 0; i < 31; i++) {
    await until(performance.now() + 3)
    lags.push(performance.now() - 1000 * audio.currentTime)
  }

  const lag = lags.sort((a, b) => a - b)[15]
  const beat = 60_000 / tempo
  const beatsToGo = 4 - (ticks.length - 1 - ticks.findLastIndex(tick => tick.isHigh))
  let first = ticks.at(-1).ms + lag + beatsToGo * beat
  if (first < performance.now()) first += 4 * beat
  for (let i = 0; i < 8; i++) {
    // A timer alone could be held up by a frame.
    const time = first + i * beat + (errors[i] ?? 0)
    await until(time - 25)
    while (performance.now() < time);
    for (const type of ["keydown", "keyup"]) {
      const event = new KeyboardEvent(type, { code: "KeyQ", bubbles: true })
      document.querySelector("main").dispatchEvent(event)
    }
  }
}

const files = { "/ear.js": `(${defineEar})()` }
function withTick(tempo, steps) {
  return withPage({ prepare: eavesdrop, choices: { tempo }, files }, async page => {
    await page.waitFor("Boolean(window.listen)")
    await page.evaluate("listen()")
    await page.press("KeyZ", "z")
    for (const label of ["Tune", "Tick", "Tune"]) await page.click(label)
    await page.waitFor("ticks.length >= 5")
    await steps(page)
  })
}

const pause = ms => `audio.suspend()
  .then(() => new Promise(resolve => setTimeout(resolve, ${ms})))
  .then(() => audio.resume())`
const holdUp = ms => `new Promise(requestAnimationFrame).then(() => {
  for (const end = performance.now() + ${ms}; performance.now() < end;);
})`

const loosely = [0, -40, 40]
for (const [tempo, hiccup, ms, errors] of [
  ...[50, 30, 60, 80, 500].map(ms => [100, pause, ms, loosely]),
  [100, holdUp, 1065, loosely],
  [160, pause, 60, []],
]) {
  console.log(`${hiccup.name} ${ms} ms, at ${tempo}`)
  await withTick(tempo, async page => {
    await page.evaluate(hiccup(ms))
    await sleep(3000)
    await page.evaluate(`(${playAlong})(${tempo}, [${errors}])`)
    assert.deepEqual(await starsOf(page, 0), Array.from({ length: 16 }, (_, i) => 4 * i))
  })
}

console.log("a minute with no hiccup")
await withTick(100, async page => {
  await page.waitFor("ticks.length > 100", 70)
  const times = await page.evaluate("ticks.map(tick => tick.ms)")
  const gaps = times.slice(1).map((time, i) => time - times[i])
  assert.deepEqual(gaps.filter(gap => Math.abs(gap - 600) > 1), [])
})
