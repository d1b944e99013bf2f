#!/usr/bin/env node
// Page tests can't hear, so this plays the built page in Chromium and listens to what comes out.
import { spawn } from "node:child_process"
import { once } from "node:events"
import { mkdtemp, readFile, rm } from "node:fs/promises"
import { createServer } from "node:http"
import { tmpdir } from "node:os"
import { join } from "node:path"
import { setTimeout as sleep } from "node:timers/promises"

// This runs in the page, and taps whatever is connected to the speakers.
function eavesdrop() {
  const connect = AudioNode.prototype.connect
  AudioNode.prototype.connect = function (target) {
    const ear = new AnalyserNode(this.context, { fftSize: 32768, smoothingTimeConstant: 0 })
    if (target === this.context.destination) connect.call(this, ear)
    window.loudestHertz = () => {
      const levels = new Float32Array(ear.frequencyBinCount)
      ear.getFloatFrequencyData(levels)
      const peak = Math.max(...levels)
      return peak > -60 ? (levels.indexOf(peak) * this.context.sampleRate) / ear.fftSize : 0
    }
    return connect.call(this, target)
  }
}

async function serveSite() {
  const server = createServer(async (request, response) => {
    const path = request.url === "/" ? "index.html" : request.url
    response.setHeader("content-type", path.endsWith(".js") ? "text/javascript" : "text/html")
    response.end(await readFile(join(process.env.SITE, path)).catch(() => ""))
  })
  await once(server.listen(0, "127.0.0.1").unref(), "listening")
  return `http://127.0.0.1:${server.address().port}/`
}

// Returns a function that sends a DevTools command down the browser's pipe, and awaits its result.
function commander(browser) {
  const waiting = []
  let unread = ""
  browser.stdio[4].on("data", chunk => {
    const messages = (unread + chunk).split("\0")
    unread = messages.pop()
    for (const { id, result } of messages.map(text => JSON.parse(text))) waiting[id - 1]?.(result)
  })
  return (method, params, sessionId) => new Promise(resolve => {
    const id = waiting.push(resolve)
    browser.stdio[3].write(JSON.stringify({ id, method, params, sessionId }) + "\0")
  })
}

async function playAndListen(send) {
  const { targetId } = await send("Target.createTarget", { url: "about:blank" })
  const { sessionId } = await send("Target.attachToTarget", { targetId, flatten: true })
  const page = (method, params) => send(method, params, sessionId)
  const waitFor = async expression => {
    for (let tries = 0; tries < 300; tries++) {
      if ((await page("Runtime.evaluate", { expression }))?.result.value) return
      await sleep(100)
    }
    throw new Error(`This never came true: ${expression}`)
  }

  await page("Page.enable")
  await page("Page.addScriptToEvaluateOnNewDocument", { source: `(${eavesdrop})()` })
  await page("Page.navigate", { url: await serveSite() })
  await waitFor("window.loudestHertz?.() === 0")
  for (const [code, hertz] of [["KeyR", 220], ["KeyO", 440]]) {
    for (const type of ["keyDown", "keyUp"]) {
      await page("Input.dispatchKeyEvent", { type, code, key: code.at(-1) })
    }
    await waitFor(`Math.abs(loudestHertz() - ${hertz}) < 1.5`)
  }
}

const profile = await mkdtemp(join(tmpdir(), "flamingos-"))
const flags = ["--headless", "--remote-debugging-pipe", `--user-data-dir=${profile}`]
flags.push("--autoplay-policy=document-user-activation-required")

// Chromium won't start as root without this.
if (process.getuid() === 0) flags.push("--no-sandbox")

const browser = spawn(process.env.CHROME_PATH || "chromium", flags, {
  stdio: ["ignore", "ignore", "ignore", "pipe", "pipe"],
  timeout: 120_000,
})
const closed = once(browser, "close")
try {
  await playAndListen(commander(browser))
} finally {
  browser.kill()
  await closed
  await rm(profile, { recursive: true, force: true, maxRetries: 10 })
}
