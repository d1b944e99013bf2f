// Reads how light or dark the built page looks, with all of its layers.

// This runs in the page. It returns the luminance of each point, as WCAG defines it.
async function luminancesIn(png, points) {
  const bytes = Uint8Array.from(atob(png), letter => letter.charCodeAt(0))
  const pen = new OffscreenCanvas(innerWidth, innerHeight).getContext("2d")
  pen.drawImage(await createImageBitmap(new Blob([bytes])), 0, 0)
  const linear = value => value <= 10 ? value / 3294.6 : ((value / 255 + 0.055) / 1.055) ** 2.4
  return points.map(([x, y]) => {
    const [red, green, blue] = [...pen.getImageData(x, y, 1, 1).data].map(linear)
    return 0.2126 * red + 0.7152 * green + 0.0722 * blue
  })
}

// Waits for a frame and for any fades. The page has to be on the clock from player.mjs.
export async function settle(page) {
  await page.evaluate("pass(1)")
  await page.evaluate("Promise.allSettled(document.getAnimations().map(it => it.finished))")
}

// Returns a function that gives the luminances of points in the window, as it is now.
export async function takePicture(page) {
  const png = await page.screenshot()
  return points => page.evaluate(`(${luminancesIn})("${png}", ${JSON.stringify(points)})`)
}

export const range = (from, to) =>
  Array.from({ length: Math.floor(to - from) }, (_, i) => from + i)
export const contrast = (light, dark) => (light + 0.05) / (dark + 0.05)
