#!/usr/bin/env node
// Restarts of the browser's graphics, which wipe every canvas. Chromium quits at the sixth.
import { browserTest, eventually, send } from "./lib/chromium.mjs"

// Returns once this tab's canvas has been lost and restored.
async function restartGraphics(tab) {
  await tab.run(() => {
    window.isRestored = false
    addEventListener("contextrestored", () => { window.isRestored = true }, true)
  })
  await send("Browser.crashGpuProcess")
  await eventually(() => tab.run(() => window.isRestored), true)
}

browserTest("the dial comes back by itself, in the game and in the workshop", async tab => {
  await tab.visit("?sky=24")
  await tab.play("Outward", "Inward")
  const game = await tab.stillPicture()
  await restartGraphics(tab)
  await eventually(() => tab.picture(), game)
  await tab.shows(".turns-left", "7 turns left")

  await tab.click("Levels", "Edit this sky")
  const workshop = await tab.stillPicture()
  await restartGraphics(tab)
  await eventually(() => tab.picture(), workshop)
})
