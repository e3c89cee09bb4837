#!/usr/bin/env node
// Forced colors, as in a contrast theme, which take away the page's backgrounds and shadows.
import assert from "node:assert/strict"
import { browserTest } from "./lib/chromium.mjs"

// The share of pixels in which two pictures differ by at least this much, out of 255.
function difference(a, b, least) {
  let count = 0
  for (let at = 0; at < a.length; at += 4) {
    if ([at, at + 1, at + 2].some(i => Math.abs(a[i] - b[i]) >= least)) count++
  }

  return count / (a.length / 4)
}

// The positions of the elements that these steps change plainly, and not just by a thin line.
async function changedBy(tab, selector, steps) {
  const before = await tab.pixels(selector)
  await steps()
  const after = await tab.pixels(selector)
  return [...before.keys()].filter(i => difference(before[i], after[i], 60) > 0.4)
}

// The positions of the elements that look much the same when they're hidden.
async function unseen(tab, selector) {
  const setVisibility = value => tab.run((selector, value) => {
    for (const element of document.querySelectorAll(selector)) element.style.visibility = value
  }, selector, value)
  const shown = await tab.pixels(selector)
  await setVisibility("hidden")
  const hidden = await tab.pixels(selector)
  await setVisibility("")
  return [...shown.keys()].filter(i => difference(shown[i], hidden[i], 100) < 0.04)
}

function inBothThemes(name, steps) {
  for (const theme of ["light", "dark"]) {
    browserTest(`${name}, in the ${theme} theme`, async tab => {
      await tab.setMedia({
        "forced-colors": "active",
        "prefers-color-scheme": theme,
        "prefers-reduced-motion": "reduce",
      })
      await tab.send("Emulation.setDeviceMetricsOverride", { width: 900, height: 700, deviceScaleFactor: 1, mobile: false })
      await tab.visit("?sky=24")
      await steps(tab)
    })
  }
}

const pieces = ["Me", "Amber", "Beryl", "Cobalt", "Dahlia", "Plain moon", "Eraser"]

async function choosePiece(tab, piece) {
  await tab.click(piece)
  await tab.run(() => document.querySelector(".tools button").focus())
}

inBothThemes("Cobalt stands out when it's chosen, and then only Eraser does", async tab => {
  await tab.click("Levels", "Edit this sky")
  const changedByChoosing = async piece =>
    (await changedBy(tab, ".pieces label", () => choosePiece(tab, piece))).map(i => pieces[i])
  assert.deepEqual(await changedByChoosing("Cobalt"), ["Amber", "Cobalt"])
  assert.deepEqual(await changedByChoosing("Eraser"), ["Cobalt", "Eraser"])
})

inBothThemes("every piece shows its picture or its letter", async tab => {
  await tab.click("Levels", "Edit this sky")
  assert.deepEqual((await unseen(tab, ".token")).map(i => pieces[i]), [])
})

async function expectPicturesSeen(tab) {
  const pictures = "main :is(button:enabled, label) :is(svg, .token), .menu svg"
  const owners = await tab.run(pictures => [...document.querySelectorAll(pictures)]
    .map(picture => picture.closest("button, label"))
    .map(owner => owner.ariaLabel ?? owner.textContent), pictures)
  assert.deepEqual((await unseen(tab, pictures)).map(i => owners[i]), [])
}

// The groups on the game's screen and the workshop's in which one control is chosen.
const groups = [
  { selector: ".moves button", names: ["Inward", "Stay", "Outward"], choose: (tab, name) => tab.click(name) },
  { selector: ".pieces label", names: pieces, opening: ["Levels", "Make a sky"], choose: choosePiece },
]

inBothThemes("whatever is chosen stands out, and every control shows its picture", async tab => {
  for (const { selector, names, opening = [], choose } of groups) {
    await tab.click(...opening)
    let last = names.at(-1)
    await choose(tab, last)
    for (const name of names) {
      const changed = await changedBy(tab, selector, () => choose(tab, name))
      assert.deepEqual(new Set(changed.map(i => names[i])), new Set([last, name]))
      await expectPicturesSeen(tab)
      last = name
    }
  }
})
