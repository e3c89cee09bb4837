// Drives the built site in Chromium, for what test_tabs can't do. Its Back always loads the page
// again, where a real browser brings back the one that was left, with all its vars.
import assert from "node:assert/strict"
import { spawn, spawnSync } from "node:child_process"
import { createHash } from "node:crypto"
import { EventEmitter, once } from "node:events"
import fs from "node:fs"
import http from "node:http"
import os from "node:os"
import path from "node:path"
import { after, before, test } from "node:test"
import { setTimeout as sleep } from "node:timers/promises"
import { isDeepStrictEqual } from "node:util"

const types = { ".html": "text/html", ".js": "text/javascript", ".svg": "image/svg+xml" }
const server = http.createServer((request, response) => {
  const { pathname } = new URL(request.url, "http://site")
  const file = path.join(process.env.SITE, pathname == "/" ? "index.html" : pathname)
  if (!fs.existsSync(file)) return response.writeHead(404).end()
  response.writeHead(200, { "content-type": types[path.extname(file)] }).end(fs.readFileSync(file))
})

const replies = new EventEmitter()
let chromium, profile, lastId = 0

before(async () => {
  await once(server.listen(0, "127.0.0.1"), "listening")
  profile = fs.mkdtempSync(path.join(os.tmpdir(), "wrong-way-moon-"))
  const program = process.env.CHROME || process.env.CHROME_PATH
    || ["chromium", "chromium-browser", "google-chrome"].find(name => !spawnSync(name, ["--version"]).error)
  assert(program, "Chromium has to be on PATH, or named by CHROME_PATH")

  // Chromium won't start its sandbox as root. It only ever opens this site.
  const flags = ["--headless", "--no-sandbox", "--remote-debugging-pipe", `--user-data-dir=${profile}`]
  chromium = spawn(program, flags, { stdio: ["ignore", "ignore", "ignore", "pipe", "pipe"] })
  let unread = ""
  chromium.stdio[4].setEncoding("utf8").on("data", text => {
    const messages = (unread + text).split("\0")
    unread = messages.pop()
    for (const message of messages.map(JSON.parse)) replies.emit(`${message.id}`, message)
  })
})

after(async () => {
  server.close()
  await Promise.all([once(chromium, "exit"), send("Browser.close")])
  fs.rmSync(profile, { recursive: true, maxRetries: 10 })
})

// Sends a command of the DevTools protocol.
export async function send(method, params = {}, sessionId) {
  const id = ++lastId
  chromium.stdio[3].write(JSON.stringify({ id, method, params, sessionId }) + "\0")
  const [reply] = await once(replies, `${id}`, { signal: AbortSignal.timeout(60_000) })
  if (reply.error) throw new Error(`${method}: ${reply.error.message}`)
  return reply.result
}

// Asks again until the answer is the one expected, and fails if it never is.
export async function eventually(ask, expected, seconds = 15) {
  for (const end = Date.now() + seconds * 1000; Date.now() < end; await sleep(20)) {
    if (isDeepStrictEqual(await ask().catch(error => error), expected)) return
  }

  assert.deepEqual(await ask(), expected)
}

// A test in a browser with empty storage. It's given a tab, and a way to open more.
export function browserTest(name, steps) {
  test(name, async () => {
    const { browserContextId } = await send("Target.createBrowserContext")
    try {
      await steps(await Tab.open(browserContextId), () => Tab.open(browserContextId))
    } finally {
      await send("Target.disposeBrowserContext", { browserContextId })
    }
  })
}

// This runs before the page's own script. It counts each way of arriving, once the page has heard.
function watchArrivals() {
  for (const kind of ["pageshow", "popstate"]) {
    addEventListener(kind, event => setTimeout(() => {
      window.arrival = { id: Math.random(), isRestored: event.persisted == true }
    }))
  }
}

class Tab {
  static async open(browserContextId) {
    const tab = new Tab()
    const { targetId } = await send("Target.createTarget", { url: "about:blank", browserContextId })
    tab.sessionId = (await send("Target.attachToTarget", { targetId, flatten: true })).sessionId
    await tab.send("Page.enable")
    await tab.send("Page.addScriptToEvaluateOnNewDocument", { source: `(${watchArrivals})()` })
    await tab.setMedia({ "prefers-reduced-motion": "reduce" })
    return tab
  }

  send(method, params) { return send(method, params, this.sessionId) }

  setMedia(media) {
    const features = Object.entries(media).map(([name, value]) => ({ name, value }))
    return this.send("Emulation.setEmulatedMedia", { features })
  }

  // Runs a function in the page.
  async run(code, ...args) {
    const expression = `(${code})(...${JSON.stringify(args)})`
    const reply = await this.send("Runtime.evaluate", { expression, returnByValue: true, awaitPromise: true })
    if (reply.exceptionDetails) throw new Error(reply.exceptionDetails.exception.description)
    return reply.result.value
  }

  // Returns true if the browser brought back a page that it had kept.
  async arrive(method, params) {
    await this.run(() => { window.arrival = null })
    await this.send(method, params)
    await eventually(() => this.run(() => !!window.arrival && !!document.querySelector("main")), true)
    return this.run(() => window.arrival.isRestored)
  }

  visit(address) {
    return this.arrive("Page.navigate", { url: `http://127.0.0.1:${server.address().port}/${address}` })
  }

  reload() { return this.arrive("Page.reload") }

  history() { return this.send("Page.getNavigationHistory") }

  // Back is -1, and Forward is 1.
  async go(steps) {
    const { currentIndex, entries } = await this.history()
    return this.arrive("Page.navigateToHistoryEntry", { entryId: entries[currentIndex + steps].id })
  }

  // Presses the controls whose names are or begin with these, each as soon as it can be pressed.
  async click(...names) {
    for (const name of names) {
      await eventually(() => this.run(name => {
        const controls = [...document.querySelectorAll("button:enabled, input")]
        const nameOf = control => control.ariaLabel ?? control.textContent
        const control = controls.find(it => nameOf(it) == name) ?? controls.find(it => nameOf(it).startsWith(name))
        control?.click()
        return control ? name : "no such control"
      }, name), name)
    }
  }

  play(...moves) { return this.click(...moves.flatMap(move => [move, "Advance"])) }

  chooseLevel(number) { return this.click("Levels", `${number}. `) }

  text(selector) { return this.run(selector => document.querySelector(selector)?.textContent, selector) }

  shows(selector, text) { return eventually(() => this.text(selector), text) }

  // What's on the screen in the place of each of these elements, as bytes of RGBA, once any
  // transitions are over.
  async pixels(selector) {
    await eventually(() => this.run(() => document.getAnimations().length), 0)
    const { data } = await this.send("Page.captureScreenshot", { optimizeForSpeed: true })
    const pictures = await this.run(async (selector, data) => {
      const screen = await createImageBitmap(new Blob([Uint8Array.fromBase64(data)]))
      const pen = new OffscreenCanvas(screen.width, screen.height).getContext("2d", { willReadFrequently: true })
      pen.drawImage(screen, 0, 0)
      return [...document.querySelectorAll(selector)].map(element => {
        const { x, y, width, height } = element.getBoundingClientRect()
        return new Uint8Array(pen.getImageData(x, y, width, height).data).toBase64()
      })
    }, selector, data)
    assert(pictures.length > 0, `there's no ${selector}`)
    return pictures.map(picture => Buffer.from(picture, "base64"))
  }

  // A digest of those.
  async picture(selector) {
    return createHash("sha256").update(Buffer.concat(await this.pixels(selector))).digest("hex")
  }

  // The same, once it has stopped changing.
  async stillPicture(selector) {
    await this.send("Page.bringToFront")
    for (let last = await this.picture(selector); ; ) {
      await sleep(300)
      const next = await this.picture(selector)
      if (next == last) return next
      last = next
    }
  }

  stored() { return this.run(() => ({ ...localStorage })) }
}
