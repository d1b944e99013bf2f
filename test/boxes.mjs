// Finds where things are in the built page.

export const boxesOf = (page, selector) => page.evaluate(
  `[...document.querySelectorAll("${selector}")].map(it => it.getBoundingClientRect().toJSON())`,
)

export const birdBoxes = page => boxesOf(page, ".bird")

export const middleOf = box => ({ x: box.left + box.width / 2, y: box.top + box.height / 2 })
