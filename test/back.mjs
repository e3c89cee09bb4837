#!/usr/bin/env node
// Back and Forward, to a page that the browser has kept.
import assert from "node:assert/strict"
import { browserTest, eventually } from "./lib/chromium.mjs"

async function comeBack(tab, steps = -1) {
  const stored = await tab.stored()
  assert(await tab.go(steps), "the browser didn't keep the page, so this would test nothing")
  assert.deepEqual(await tab.stored(), stored)
}

browserTest("Back shows the game as it's now kept, with its turns to undo", async tab => {
  await tab.visit("?sky=24")
  await tab.visit("?sky=3")
  await tab.chooseLevel(24)
  await tab.play("Outward", "Inward", "Stay", "Inward")
  await comeBack(tab)
  await tab.shows(".turns-left", "5 turns left")
  await tab.click("Undo")
  await tab.shows(".turns-left", "6 turns left")
  await tab.reload()
  await tab.shows(".turns-left", "6 turns left")
  await tab.play("Inward", "Outward", "Outward", "Outward")
  await tab.shows(".ending p", "7 turns. It can't be done in fewer.")
  await tab.click("Levels")
  await tab.shows(".total", "3 of 72 stars")
})

browserTest("Forward shows the game as it's now kept", async tab => {
  await tab.visit("?sky=3")
  await tab.visit("?sky=24")
  await comeBack(tab)
  await tab.chooseLevel(24)
  await tab.play("Outward", "Inward", "Stay", "Inward")
  await comeBack(tab, 1)
  await tab.shows(".turns-left", "5 turns left")
})

browserTest("Back doesn't wash out a hint", async tab => {
  await tab.visit("?sky=2")
  await tab.visit("?sky=3")
  await tab.chooseLevel(2)
  await tab.click("Hint")
  await tab.play("Inward", "Stay")
  await comeBack(tab)
  await tab.shows(".turns-left", "3 turns left")
  await tab.shows(".hinted", "Hint used")
  await tab.play("Stay")
  await tab.click("Levels")
  await tab.shows(".total", "2 of 72 stars")
})

browserTest("a game that has since been won opens afresh, and its stars stand", async tab => {
  await tab.visit("?sky=2")
  await tab.play("Inward")
  await tab.visit("?sky=3")
  await tab.chooseLevel(2)
  await tab.play("Stay", "Stay")
  await comeBack(tab)
  await tab.shows(".turns-left", "5 turns left")
  await tab.click("Levels")
  await tab.shows(".total", "3 of 72 stars")
})

browserTest("a workshop that comes back open has the present draft", async tab => {
  await tab.visit("?sky=1")
  await tab.click("Levels", "Edit this sky")
  await tab.shows(".verdict", "Par 2, 3 ways")
  await tab.visit("?sky=24")
  await tab.click("Levels", "Edit this sky")
  await tab.shows(".verdict", "Par 7, 1 way")
  await comeBack(tab)
  await tab.shows(".verdict", "Par 7, 1 way")
  await tab.reload()
  await tab.click("Levels", "Make a sky")
  await tab.shows(".verdict", "Par 7, 1 way")
})

browserTest("a Levels that comes back open has the present stars and shelf", async tab => {
  await tab.visit("?sky=2")
  await tab.click("Levels")
  await tab.visit("?sky=1")
  await tab.play("Stay", "Stay")
  await tab.click("Levels", "Edit this sky", "Save")
  await comeBack(tab)
  await tab.shows(".total", "3 of 72 stars")
  await tab.shows(".shelf .name", "Par 2")
})

browserTest("a game that was left in the middle of a turn comes back at rest, and in silence", async tab => {
  await tab.setMedia({})
  await tab.visit("?sky=1")
  await tab.run(() => {
    window.speakers = []
    window.AudioContext = class extends AudioContext {
      constructor() { speakers.push(super()) }
    }
  })
  await tab.play("Outward", "Stay", "Stay", "Stay")
  await tab.visit("?sky=3")
  await comeBack(tab)

  // The ending would be held back while a turn was being shown.
  assert.equal(await tab.text(".ending h3"), "Out of turns")
  await eventually(() => tab.run(() => speakers.map(speaker => speaker.state)), ["closed"])
})

// The history keeps one if a # is added to it before the page's script has arrived.
browserTest("Back to a bad address opens the usual level, and says so", async tab => {
  await tab.visit("?sky=1")
  await tab.run(() => {
    history.replaceState(null, "", "?sky=99")
    history.pushState(null, "", "?sky=1")
  })
  await tab.go(-1)
  await eventually(() => tab.run(() => location.search), "?sky=1")
  await eventually(() => tab.run(() => document.body.innerText.includes("That link isn't a sky")), true)
})
