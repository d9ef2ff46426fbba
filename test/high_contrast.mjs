#!/usr/bin/env node
// With forced colors, dark or light, the page's marks are read from a picture of the window.
import assert from "node:assert/strict"
import { withTab } from "./helpers/chromium.mjs"
import { tugAt } from "./helpers/games.mjs"

// For each match, the brightness of its pixels, row by row, from 0 to 255. Nothing has the focus,
// whose ring could pass for a mark.
async function picturesOf(tab, selector) {
  await tab.run(() => {
    document.activeElement.blur()
    for (const animation of document.getAnimations()) animation.finish()
  })

  const { data } = await tab.send("Page.captureScreenshot")
  return tab.run(async (png, selector) => {
    const bytes = Uint8Array.from(atob(png), letter => letter.charCodeAt(0))
    const pen = new OffscreenCanvas(innerWidth, innerHeight).getContext("2d")
    pen.drawImage(await createImageBitmap(new Blob([bytes])), 0, 0)
    return [...document.querySelectorAll(selector)].map(element => {
      const { x, y, width, height } = element.getBoundingClientRect()
      const { data } = pen.getImageData(...[x, y, width, height].map(Math.round))
      return Array.from({ length: data.length / 4 }, (_, i) =>
        Math.round(0.2 * data[4 * i] + 0.7 * data[4 * i + 1] + 0.1 * data[4 * i + 2]))
    })
  }, data, selector)
}

const contrasts = (one, other) => Math.abs(one - other) > 128

// How much of each match stands out from the theme's background, from 0 to 1.
async function inkIn(tab, theme, selector) {
  const ground = theme === "dark" ? 0 : 255
  const pictures = await picturesOf(tab, selector)
  return pictures.map(pixels => pixels.filter(pixel => contrasts(pixel, ground)).length / pixels.length)
}

async function beadsAndChoicesShow(tab, theme) {
  await tab.open(tugAt({ round: 2, movesMade: 2 }))

  // Pure's circle fills most of its box, and Blend's diamond half.
  const beads = (await inkIn(tab, theme, ".beads i")).map(ink => (ink > 0.65 ? "P" : ink > 0.35 ? "B" : "."))
  assert.equal(beads.join(""), "........" + "..PBPB" + "PBPB")

  await tab.click("[aria-label='New cloth']")
  await tab.click("[aria-label=Master]")
  const labels = await tab.run(() => [...document.querySelectorAll(".choice b")].map(it => it.textContent))
  const inks = await inkIn(tab, theme, ".choice")
  assert.deepEqual(
    labels.filter((_, i) => inks[i] > 0.5),
    ["Pure and Blend", "Short pins", "Master", "Pure", "You", "Ceplok"],
  )
}

// Whatever is chosen or current has to look different once it isn't, by as many pixels as there are
// in a line around a small button.
async function everyStateShows(tab, scope) {
  const names = await tab.run(scope => {
    const states = "[aria-pressed=true], [aria-current], .moving, label:has(:checked)"
    const elements = [...document.querySelector(scope).querySelectorAll(states)]
    for (const element of elements) element.dataset.watched = scope
    return elements.map(element => element.textContent)
  }, scope)

  const watched = `[data-watched=${scope}]`
  const marked = await picturesOf(tab, watched)
  await tab.run(watched => {
    for (const element of document.querySelectorAll(watched)) {
      element.ariaPressed = element.ariaCurrent = null
      element.classList.remove("moving")
      if (element.control) element.control.checked = false
    }
  }, watched)

  const plain = await picturesOf(tab, watched)
  const changed = marked.map((pixels, i) => pixels.filter((pixel, at) => contrasts(pixel, plain[i][at])))
  assert(names.length > 0)
  assert.deepEqual(names.filter((_, i) => changed[i].length < 200), [])
}

await withTab(async tab => {
  for (const theme of ["dark", "light"]) {
    await tab.send("Emulation.setEmulatedMedia", {
      features: [
        { name: "forced-colors", value: "active" },
        { name: "prefers-color-scheme", value: theme },
      ],
    })

    await beadsAndChoicesShow(tab, theme)
    await everyStateShows(tab, "dialog")
    for (const lens of [".target", ".lost-cause:enabled"]) {
      await tab.open(tugAt({ round: 3, movesMade: 1 }))
      await tab.click(lens)
      await everyStateShows(tab, "main")
    }
  }
})
