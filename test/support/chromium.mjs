// Drives the built page in Chromium, for what a page test can't do: slow the processor, tap without
// waiting, restart the graphics, print on sheets of paper, and see where each letter falls.
import { spawn } from "node:child_process"
import { once } from "node:events"
import { mkdtemp, readFile, rm } from "node:fs/promises"
import { createServer } from "node:http"
import { tmpdir } from "node:os"
import { extname, join } from "node:path"
import { setTimeout as sleep } from "node:timers/promises"

export { sleep }

const saveKey = "mushroom-oracle"
const contentTypes = { ".html": "text/html", ".js": "text/javascript", ".css": "text/css" }

async function serve(site) {
  const server = createServer(async (request, response) => {
    const path = request.url === "/" ? "/index.html" : request.url
    const body = await readFile(join(site, path)).catch(() => null)
    const type = contentTypes[extname(path)] ?? "text/plain"
    response.writeHead(body ? 200 : 404, { "content-type": type }).end(body ?? "Not found")
  })
  await once(server.listen(0, "127.0.0.1"), "listening")
  return server
}

// Gives a function that sends one of DevTools' commands, and waits for its result.
function connect(chromium) {
  const waiting = new Map()
  let unread = "", lastId = 0
  chromium.stdio[4].setEncoding("utf8").on("data", chunk => {
    const messages = (unread + chunk).split("\0")
    unread = messages.pop()
    for (const message of messages.map(text => JSON.parse(text))) waiting.get(message.id)?.(message)
  })

  return (method, params = {}, sessionId) => new Promise((resolve, reject) => {
    const id = ++lastId
    const timer = setTimeout(() => reject(new Error(`${method} got no answer`)), 120_000).unref()
    waiting.set(id, ({ result, error }) => {
      clearTimeout(timer)
      waiting.delete(id)
      if (error) reject(new Error(`${method}: ${error.message}`))
      else resolve(result)
    })
    chromium.stdio[3].write(JSON.stringify({ id, method, params, sessionId }) + "\0")
  })
}

// Runs one test in a browser of its own. A failure is printed, and makes the script fail.
export async function test(title, body) {
  const server = await serve(process.env.SITE)
  const profile = await mkdtemp(join(tmpdir(), "oracle-"))
  const chromium = spawn(process.env.CHROME ?? process.env.CHROME_PATH ?? "chromium", [
    "--headless", "--no-sandbox", "--remote-debugging-pipe", `--user-data-dir=${profile}`,
    "--disable-background-networking", "--disable-gpu-process-crash-limit",
  ], { stdio: ["ignore", "ignore", "ignore", "pipe", "pipe"] })
  const exit = once(chromium, "exit")
  const send = connect(chromium)
  try {
    const { targetId } = await send("Target.createTarget", { url: "about:blank" })
    const { sessionId } = await send("Target.attachToTarget", { targetId, flatten: true })
    const address = `http://127.0.0.1:${server.address().port}`
    await body(new Tab(address, send, sessionId))
    console.log(`passed: ${title}`)
  } catch (error) {
    console.log(`FAILED: ${title}\n${error.stack}`)
    process.exitCode = 1
  } finally {
    send("Browser.close").catch(() => chromium.kill())
    await exit
    server.close()
    await rm(profile, { recursive: true, force: true, maxRetries: 10 })
  }
}

class Tab {
  constructor(address, sendToBrowser, session) {
    Object.assign(this, { address, sendToBrowser, session })
  }

  send(method, params) { return this.sendToBrowser(method, params, this.session) }

  // Calls a function in the page.
  async run(code, ...args) {
    const { result, exceptionDetails } = await this.send("Runtime.evaluate", {
      expression: `(${code})(...${JSON.stringify(args)})`, awaitPromise: true, returnByValue: true,
    })
    if (exceptionDetails) throw new Error(exceptionDetails.exception.description)
    return result.value
  }

  async until(code, ...args) {
    for (const deadline = Date.now() + 60_000; Date.now() < deadline; await sleep(50)) {
      const value = await this.run(code, ...args)
      if (value) return value
    }
    throw new Error(`never true: ${code} of ${JSON.stringify(args)}`)
  }

  // Waits until whatever the page holds is on the screen.
  async settle() {
    await this.run(async () => {
      for (let frame = 0; frame < 5; frame++) await new Promise(requestAnimationFrame)
    })
  }

  async useScreen({ width, height, ratio = 1, touch = false }) {
    await this.send("Emulation.setDeviceMetricsOverride", {
      width, height, deviceScaleFactor: ratio, mobile: touch,
    })
    await this.send("Emulation.setTouchEmulationEnabled", { enabled: touch })
  }

  async reduceMotion() {
    await this.send("Emulation.setEmulatedMedia", {
      features: [{ name: "prefers-reduced-motion", value: "reduce" }],
    })
  }

  async open(moves) {
    await this.send("Page.navigate", { url: `${this.address}/icon.svg` })
    await this.until(() => location.pathname === "/icon.svg")
    const save = JSON.stringify({ seed: 11, moves, edition: "third" })
    await this.run((key, text) => localStorage.setItem(key, text), saveKey, save)
    await this.reload()
  }

  async reload() {
    await this.send("Page.navigate", { url: `${this.address}/` })
    await this.until(() => document.querySelector("main canvas") !== null)
    await this.settle()
  }

  savedMoves() { return this.run(key => JSON.parse(localStorage.getItem(key)).moves, saveKey) }

  texts(selector) {
    return this.run(selector => [...document.querySelectorAll(selector)].map(each => each.textContent), selector)
  }

  // Scrolls just far enough to show the button whose label begins so, and gives its middle.
  async find(label) {
    const place = await this.until(label => {
      const buttons = [...document.querySelectorAll("button")]
      const button = buttons.find(each => each.textContent.trim().startsWith(label))
      if (!button) return null
      button.scrollIntoView({ block: "nearest" })
      const box = button.getBoundingClientRect()
      return { x: box.x + box.width / 2, y: box.y + box.height / 2 }
    }, label)
    await this.settle()
    return place
  }

  // Like a person, this and `tap` don't wait for the page between going down and coming up. `time`
  // is when it's done, which a busy page may hear of much later.
  click(place, time = Date.now()) {
    return Promise.all(["mousePressed", "mouseReleased"].map(type => this.send(
      "Input.dispatchMouseEvent", { type, ...place, button: "left", clickCount: 1, timestamp: time / 1000 },
    )))
  }

  tap(place, time = Date.now()) {
    return Promise.all([["touchStart", [place]], ["touchEnd", []]].map(([type, touchPoints]) => this.send(
      "Input.dispatchTouchEvent", { type, touchPoints, timestamp: time / 1000 },
    )))
  }

  async press(label) {
    await this.click(await this.find(label))
    await this.settle()
  }

  // This goes to the browser itself, so it doesn't wait for a busy page.
  crashGraphics() { return this.sendToBrowser("Browser.crashGpuProcess") }

  // Returns once the browser has given every canvas back, wiped as it is after a driver's reset.
  async restartGraphics() {
    await this.run(() => {
      window.unrestored = new Set(document.querySelectorAll("canvas"))
      document.addEventListener("contextrestored", event => unrestored.delete(event.target), true)
    })
    await this.crashGraphics()
    await this.until(() => unrestored.size === 0)
    await this.settle()
  }

  // A digest of the pixels of each canvas on the page, or "blank".
  pictures() {
    return this.run(() => [...document.querySelectorAll("canvas")].map(canvas => {
      const copy = new OffscreenCanvas(canvas.width, canvas.height).getContext("2d")
      copy.drawImage(canvas, 0, 0)
      const pixels = new Uint32Array(copy.getImageData(0, 0, canvas.width, canvas.height).data.buffer)
      if (pixels.every(pixel => pixel === 0)) return "blank"
      return pixels.reduce((digest, pixel) => Math.imul(digest ^ pixel, 16777619) ^ digest >>> 15, 0)
    }))
  }
}
