#!/usr/bin/env node
// Restarts of the browser's graphics, which wipe every canvas. Chromium quits at the sixth.
import { browserTest, eventually, send } from "./lib/chromium.mjs"

// Returns once this tab's canvas has been lost and restored.
async function restartGraphics(tab) {
  await tab.run(() => {
    window.isRestored = false
    addEventListener("contextrestored", () => { window.isRestored = true }, true)
  })
  await send("Browser.crashGpuProcess")
  await eventually(() => tab.run(() => window.isRestored), true)
}

browserTest("the dial comes back by itself, in the game and in the workshop", async tab => {
  await tab.visit("?sky=24")
  await tab.play("Outward", "Inward")
  const game = await tab.stillPicture("canvas")
  await restartGraphics(tab)
  await eventually(() => tab.picture("canvas"), game)
  await tab.shows(".turns-left", "7 turns left")

  await tab.click("Levels", "Edit this sky")
  const workshop = await tab.stillPicture("canvas")
  await restartGraphics(tab)
  await eventually(() => tab.picture("canvas"), workshop)
})

const screens = {
  "an aimed move": tab => tab.click("Outward"),
  "an eclipse": tab => tab.play("Stay", "Stay"),
  "a game that's out of turns": tab => tab.play("Outward", "Stay", "Stay", "Stay"),
  "the workshop": tab => tab.click("Levels", "Edit this sky"),
  "a dialog": tab => tab.click("How to play"),
}

browserTest("every screen is as it was after each restart, in front, behind or away", async (away, openTab) => {
  await away.visit("?sky=24")
  const pictures = [["a page that was away", away, await away.stillPicture("canvas")]]
  for (const [name, reach] of Object.entries(screens)) {
    const tab = await openTab()
    await tab.visit("?sky=1")
    await tab.run(() => localStorage.clear())
    await tab.reload()
    await reach(tab)
    pictures.push([name, tab, await tab.stillPicture("canvas")])
  }

  for (let restart = 1; restart <= 2; restart++) {
    await away.visit("?sky=3")
    const [, front] = pictures[restart]
    await front.send("Page.bringToFront")
    await restartGraphics(front)
    await away.go(-1)
    for (const [name, tab, picture] of pictures) {
      await tab.send("Page.bringToFront")
      await eventually(async () => [name, restart, await tab.picture("canvas")], [name, restart, picture])
    }
  }
})
