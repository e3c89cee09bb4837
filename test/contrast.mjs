#!/usr/bin/env node
// Forced colors, as in a contrast theme, which take away the page's backgrounds and shadows.
import assert from "node:assert/strict"
import { browserTest } from "./lib/chromium.mjs"

// The share of pixels in which two pictures differ by at least this much, out of 255.
function difference(tab, first, second, least) {
  return tab.run(async (pictures, least) => {
    const [a, b] = await Promise.all(pictures.map(async picture => {
      const image = await createImageBitmap(new Blob([Uint8Array.from(atob(picture), it => it.charCodeAt())]))
      const pen = new OffscreenCanvas(image.width, image.height).getContext("2d")
      pen.drawImage(image, 0, 0)
      return pen.getImageData(0, 0, image.width, image.height).data
    }))
    let count = 0
    for (let at = 0; at < a.length; at += 4) {
      if ([at, at + 1, at + 2].some(i => Math.abs(a[i] - b[i]) >= least)) count++
    }

    return count / (a.length / 4)
  }, [first, second], least)
}

// The positions of the elements that these steps change plainly, and not just by a thin line.
async function changedBy(tab, selector, steps) {
  const before = await tab.screenshots(selector)
  await steps()
  const after = await tab.screenshots(selector)
  const shares = await Promise.all(before.map((picture, i) => difference(tab, picture, after[i], 60)))
  return [...shares.keys()].filter(i => shares[i] > 0.4)
}

// The positions of the elements that look much the same when they're hidden.
async function unseen(tab, selector) {
  const setVisibility = value => tab.run((selector, value) => {
    for (const element of document.querySelectorAll(selector)) element.style.visibility = value
  }, selector, value)
  const shown = await tab.screenshots(selector)
  await setVisibility("hidden")
  const hidden = await tab.screenshots(selector)
  await setVisibility("")
  const shares = await Promise.all(shown.map((picture, i) => difference(tab, picture, hidden[i], 100)))
  return [...shares.keys()].filter(i => shares[i] < 0.04)
}

function inBothThemes(name, steps) {
  for (const theme of ["light", "dark"]) {
    browserTest(`${name}, in the ${theme} theme`, async tab => {
      await tab.setMedia({
        "forced-colors": "active",
        "prefers-color-scheme": theme,
        "prefers-reduced-motion": "reduce",
      })
      await tab.send("Emulation.setDeviceMetricsOverride", { width: 900, height: 700, deviceScaleFactor: 1, mobile: false })
      await tab.visit("?sky=24")
      await steps(tab)
    })
  }
}

const pieces = ["Me", "Amber", "Beryl", "Cobalt", "Dahlia", "Plain moon", "Eraser"]

async function choosePiece(tab, piece) {
  await tab.click(piece)
  await tab.run(() => document.querySelector(".tools button").focus())
}

inBothThemes("Cobalt stands out when it's chosen, and then only Eraser does", async tab => {
  await tab.click("Levels", "Edit this sky")
  const changedByChoosing = async piece =>
    (await changedBy(tab, ".pieces label", () => choosePiece(tab, piece))).map(i => pieces[i])
  assert.deepEqual(await changedByChoosing("Cobalt"), ["Amber", "Cobalt"])
  assert.deepEqual(await changedByChoosing("Eraser"), ["Cobalt", "Eraser"])
})

inBothThemes("every piece shows its picture or its letter", async tab => {
  await tab.click("Levels", "Edit this sky")
  assert.deepEqual((await unseen(tab, ".token")).map(i => pieces[i]), [])
})
