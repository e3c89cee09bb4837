#!/usr/bin/env node
// Random sessions in two tabs. However a tab comes back to a page, it has to show what a new tab
// would at that address. The page tests check a new tab against their models.
import assert from "node:assert/strict"
import { browserTest, eventually } from "./lib/chromium.mjs"

// The workshop's piece and Undo belong to the tab, so only its draft is compared.
function look(tab) {
  return tab.run(() => {
    const all = selector => [...document.querySelectorAll(selector)]
    return {
      words: all(".heading, .turns, .helm, .ending, .almanac").map(part => part.textContent),
      sky: document.querySelector(".board").ariaLabel,
      disabled: all("main:not([aria-label]) :disabled").map(button => button.textContent),
      switches: all("[role=switch]").map(input => input.checked),
    }
  })
}

// Unlike the rest, this follows another tab at once.
function soundSwitch(tab) { return tab.run(() => document.querySelector(".menu > :last-child").ariaLabel) }

function isInWorkshop(tab) { return tab.run(() => !!document.querySelector(".verdict")) }

async function tryButton(tab, name) {
  const isEnabled = await tab.run(
    name => [...document.querySelectorAll("button:enabled")].some(it => it.textContent == name),
    name,
  )
  if (isEnabled) await tab.click(name)
}

for (const seed of [1, 2, 3]) {
  browserTest(`coming back is like opening a new tab, in session ${seed}`, async (first, openTab) => {
    let state = seed, restored = 0
    const pick = choices => choices[(state = state * 48271 % 2147483647) % choices.length]
    const [second, fresh] = [await openTab(), await openTab()]
    const levels = [1, 2]

    async function change(tab) {
      if (pick([1, 2, 3, 4, 5, 6]) == 1) await tab.click("Turn sound")
      if (await isInWorkshop(tab)) {
        await tab.click(pick(["Clear", "Empty", "Empty", "Close the workshop"]))
      } else {
        const move = pick(["Inward", "Stay", "Outward"])
        await tryButton(tab, move)
        await tryButton(tab, pick(["Advance", "Advance", "Advance", "Hint", "Undo", "Restart"]))
      }
    }

    async function choose(tab) {
      const { currentIndex } = await tab.history()
      const level = pick(levels)
      await tab.chooseLevel(level)
      await eventually(() => tab.run(() => location.search), `?sky=${level}`)
      assert.equal((await tab.history()).currentIndex, currentIndex)
    }

    async function comeBack(tab) {
      const { currentIndex, entries } = await tab.history()

      // The first entry is the blank page that the tab began with.
      const ways = [-2, -1, 1].filter(steps => currentIndex + steps > 0 && entries[currentIndex + steps])
      const stored = await tab.stored()
      const way = pick(ways), { search } = new URL(entries[currentIndex + way].url)
      if (await tab.go(way)) restored++
      await fresh.visit(search)
      if (await isInWorkshop(tab)) await fresh.click("Levels", "Make a sky")
      const expectSame = async () => eventually(() => look(tab), await look(fresh))
      await expectSame()
      assert.equal(await tab.run(() => location.search), search)
      await eventually(() => soundSwitch(tab), await soundSwitch(fresh))
      assert.deepEqual(await tab.stored(), stored)

      // What Undo would bring back doesn't show until it's pressed.
      if (!await isInWorkshop(tab) && pick([true, false])) {
        for (const either of [tab, fresh]) await tryButton(either, "Undo")
        await expectSame()
      }
    }

    for (const tab of [first, second]) {
      for (const level of levels) await tab.visit(`?sky=${level}`)
    }

    const left = new Map([[first, await look(first)], [second, await look(second)]])
    for (let round = 0; round < 16; round++) {
      const tab = pick([first, second])
      await tab.send("Page.bringToFront")
      assert.deepEqual(await look(tab), left.get(tab), "switching to a tab changed it")

      // A link that differs only after its # adds a step to the history, but loads no page.
      if (pick([true, false])) await tab.visit(`${await tab.run(() => location.search)}#${round}`)
      await pick([
        () => tab.visit(`?sky=${pick(levels)}`),
        () => choose(tab),
        () => choose(tab),
        () => tab.click("Levels", pick(["Make a sky", "Edit this sky"])),
      ])()
      for (let count = pick([1, 2, 3]); count > 0; count--) await change(tab)
      await comeBack(tab)
      for (let count = pick([0, 1]); count > 0; count--) await change(tab)
      left.set(tab, await look(tab))
    }

    assert(restored > 0, "the browser kept no page, so this tested nothing")
  })
}
