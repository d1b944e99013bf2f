// Plays a whole night in the built page, on a clock that can be wound forward.

// This runs in the page before it loads.
export function takeOverClockAndDownloads() {
  let now = 0
  performance.now = () => now

  // The lake takes at most a second from each frame.
  window.pass = async ms => {
    for (let left = ms; left > 0; left -= 1000) {
      now += Math.min(left, 1000)
      await new Promise(requestAnimationFrame)
    }
  }

  // Time passes with no frames.
  window.holdUp = ms => { now += ms }

  window.savedSizes = []
  URL.createObjectURL = file => {
    savedSizes.push(file.size)
    return "blob:nowhere"
  }
}

export async function playUntilMorning(page, restMs, endingMs = 22_000, plucks = 8) {
  const letters = [..."QWERTYUIOP"].map(letter => `Key${letter}`)
  for (const code of [...letters, "BracketLeft", "BracketRight"]) {
    for (let pluck = 0; pluck < plucks; pluck++) {
      await page.evaluate(`pass(${restMs})`)
      await page.press(code, "Unidentified")
    }
  }

  await page.evaluate(`pass(${endingMs})`)
  await page.waitFor(`document.querySelector(".morning") !== null`)
}

// The sixteenths of the four bars that a bird's stars are on.
export async function starsOf(page, place) {
  await page.waitFor(`document.querySelector("#stars-${place}") !== null`)
  const steps = await page.evaluate(`[...document.querySelectorAll("#stars-${place} circle")]
    .map(star => Math.floor(0.64 * parseFloat(star.getAttribute("cx"))))`)
  return steps.sort((a, b) => a - b)
}

export function save(page) {
  return page.evaluate(`document.querySelector(".morning button:not(.primary)").click()`)
}
