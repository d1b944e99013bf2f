// Opens the built page in Chromium, for the scripts that check what a page test can't reach.
import { spawn } from "node:child_process"
import { once } from "node:events"
import { mkdtemp, readFile, rm } from "node:fs/promises"
import { createServer } from "node:http"
import { tmpdir } from "node:os"
import { join } from "node:path"
import { setTimeout as sleep } from "node:timers/promises"

const buttonBits = { left: 1, right: 2, middle: 4 }

// `isReachable` says whether an address can be loaded just now, and may take its time. `files`
// has a script's own, by their addresses.
async function serveSite(isReachable, files) {
  const server = createServer(async (request, response) => {
    const path = request.url === "/" ? "index.html" : request.url
    if (!await isReachable(path)) return response.writeHead(503).end()
    response.setHeader("content-type", path.endsWith(".js") ? "text/javascript" : "text/html")
    response.end(files[path] ?? await readFile(join(process.env.SITE, path)).catch(() => ""))
  })
  await once(server.listen(0, "127.0.0.1").unref(), "listening")
  return `http://127.0.0.1:${server.address().port}/`
}

// Returns a function that sends a DevTools command down the browser's pipe, and awaits its result.
function commander(browser) {
  const waiting = []
  let unread = ""
  browser.stdio[4].on("data", chunk => {
    const messages = (unread + chunk).split("\0")
    unread = messages.pop()
    for (const { id, result } of messages.map(text => JSON.parse(text))) waiting[id - 1]?.(result)
  })
  return (method, params, sessionId) => new Promise(resolve => {
    const id = waiting.push(resolve)
    browser.stdio[3].write(JSON.stringify({ id, method, params, sessionId }) + "\0")
  })
}

// `prepare` is a function to run in the page before it loads, and `choices` are what an earlier
// visit left in the browser.
async function openPage(send, { prepare, choices, isReachable = () => true, files = {} }) {
  const { targetId } = await send("Target.createTarget", { url: "about:blank" })
  const { sessionId } = await send("Target.attachToTarget", { targetId, flatten: true })
  const command = (method, params) => send(method, params, sessionId)
  const mouse = { x: 0, y: 0, buttons: 0 }
  const sendMouse = (type, button) =>
    command("Input.dispatchMouseEvent", { type, button, clickCount: 1, ...mouse })
  const page = {
    async evaluate(expression) {
      const params = { expression, awaitPromise: true, returnByValue: true }
      return (await command("Runtime.evaluate", params))?.result.value
    },
    async waitFor(expression, seconds = 30) {
      for (let tries = 0; tries < 10 * seconds; tries++) {
        if (await page.evaluate(expression) === true) return
        await sleep(100)
      }
      throw new Error(`This never came true: ${expression}`)
    },
    resize(width, height) {
      const params = { width, height, deviceScaleFactor: 1, mobile: false }
      return command("Emulation.setDeviceMetricsOverride", params)
    },
    // This is what a "dark" or a "light" high-contrast theme does.
    forceColors(theme) {
      const features = Object.entries({ "forced-colors": "active", "prefers-color-scheme": theme })
        .map(([name, value]) => ({ name, value }))
      return command("Emulation.setEmulatedMedia", { features })
    },
    reduceMotion() {
      const features = [{ name: "prefers-reduced-motion", value: "reduce" }]
      return command("Emulation.setEmulatedMedia", { features })
    },
    // All that the window shows, as a PNG in base 64.
    async screenshot() {
      return (await command("Page.captureScreenshot")).data
    },
    // Clicks the button with this text, as a script would. That isn't a gesture.
    click(label) {
      return page.evaluate(`[...document.querySelectorAll("button")]
        .find(button => button.textContent === "${label}").click()`)
    },
    // Sends a "keyDown" or a "keyUp" for each code, without waiting in between.
    together(type, codes) {
      return Promise.all(codes.map(code => command("Input.dispatchKeyEvent", { type, code })))
    },
    async press(code, key, modifiers = 0) {
      for (const type of ["keyDown", "keyUp"]) {
        await command("Input.dispatchKeyEvent", { type, code, key, modifiers })
      }
    },
    // Sends a "touchStart" or a "touchEnd" for all of the points at once.
    touch(type, points = []) {
      const touchPoints = points.map((point, id) => ({ ...point, id }))
      return command("Input.dispatchTouchEvent", { type, touchPoints })
    },
    async tapWithPen(point) {
      for (const type of ["mousePressed", "mouseReleased"]) {
        const params = { type, button: "left", clickCount: 1, pointerType: "pen", ...point }
        await command("Input.dispatchMouseEvent", params)
      }
    },
    moveMouse({ x, y }) {
      Object.assign(mouse, { x, y })
      const held = Object.keys(buttonBits).find(button => mouse.buttons & buttonBits[button])
      return sendMouse("mouseMoved", held ?? "none")
    },
    // Presses a mouse button, or lets it go if it's down.
    toggleButton(button) {
      mouse.buttons ^= buttonBits[button]
      const isDown = mouse.buttons & buttonBits[button]
      return sendMouse(isDown ? "mousePressed" : "mouseReleased", button)
    },
  }

  await command("Page.enable")
  const runFirst = source => command("Page.addScriptToEvaluateOnNewDocument", { source })
  if (choices) await runFirst(`localStorage.preferences ??= '${JSON.stringify(choices)}'`)
  if (prepare) await runFirst(`(${prepare})()`)
  await command("Page.navigate", { url: await serveSite(isReachable, files) })
  await page.waitFor("document.querySelectorAll('.bird').length === 12")
  return page
}

// Runs `steps` on the page, in a browser of its own.
export async function withPage({ limitSeconds = 120, ...options }, steps) {
  const profile = await mkdtemp(join(tmpdir(), "flamingos-"))
  const flags = ["--headless", "--remote-debugging-pipe", `--user-data-dir=${profile}`]
  flags.push("--autoplay-policy=document-user-activation-required")

  // Chromium won't start as root without this.
  if (process.getuid() === 0) flags.push("--no-sandbox")

  const browser = spawn(process.env.CHROME_PATH || "chromium", flags, {
    stdio: ["ignore", "ignore", "ignore", "pipe", "pipe"],
    timeout: 1000 * limitSeconds,
  })
  const closed = once(browser, "close")
  try {
    await steps(await openPage(commander(browser), options))
  } finally {
    browser.kill()
    await closed
    await rm(profile, { recursive: true, force: true, maxRetries: 10 })
  }
}
