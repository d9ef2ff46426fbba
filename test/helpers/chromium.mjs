// Serves the built site and drives Chromium, for what page tests can't have: forced colors,
// real workers and triple clicks.
import assert from "node:assert/strict"
import { spawn } from "node:child_process"
import { once } from "node:events"
import { existsSync, mkdtempSync, readFileSync, rmSync } from "node:fs"
import { createServer } from "node:http"
import { tmpdir } from "node:os"
import { extname, join } from "node:path"
import { setTimeout as sleep } from "node:timers/promises"

const types = { ".html": "text/html", ".js": "text/javascript", ".svg": "image/svg+xml" }

export function serveFile(request, response) {
  const file = join(process.env.SITE, request.url === "/" ? "index.html" : request.url)
  if (!existsSync(file)) return response.writeHead(404).end()
  response.writeHead(200, { "content-type": types[extname(file)], "cache-control": "no-store" })
  response.end(readFileSync(file))
}

// `send` makes a call of the DevTools protocol.
function launch() {
  const profile = mkdtempSync(join(tmpdir(), "batik-"))
  const flags = ["--headless", "--remote-debugging-pipe", "--disable-background-networking"]

  // Chromium's sandbox can't run as root.
  if (process.getuid?.() === 0) flags.push("--no-sandbox")
  const child = spawn(process.env.CHROME_PATH ?? "chromium", [...flags, `--user-data-dir=${profile}`], {
    stdio: ["ignore", "ignore", "ignore", "pipe", "pipe"],
  })

  const calls = []
  let unread = ""
  child.stdio[4].setEncoding("utf8").on("data", text => {
    const messages = (unread + text).split("\0")
    unread = messages.pop()
    for (const { id, result, error } of messages.map(message => JSON.parse(message))) {
      if (error) calls[id].reject(new Error(error.message))
      else calls[id]?.resolve(result)
    }
  })

  const send = (method, params, sessionId) =>
    new Promise((resolve, reject) => {
      const id = calls.push({ resolve, reject }) - 1
      child.stdio[3].write(JSON.stringify({ id, method, params, sessionId }) + "\0")
    })

  async function close() {
    send("Browser.close")
    await once(child, "exit")
    rmSync(profile, { recursive: true, maxRetries: 10 })
  }

  return { send, close }
}

class Tab {
  // Replace this to change what the server does with its next requests.
  answer = serveFile

  constructor(url, send) {
    this.url = url
    this.send = send
  }

  // Calls a function in the page.
  async run(code, ...values) {
    const { result, exceptionDetails } = await this.send("Runtime.evaluate", {
      expression: `(${code})(...${JSON.stringify(values)})`,
      awaitPromise: true,
      returnByValue: true,
    })

    assert(!exceptionDetails, result.description)
    return result.value
  }

  // Loads the page with this saved game.
  async open(history) {
    const { identifier } = await this.send("Page.addScriptToEvaluateOnNewDocument", {
      source: `localStorage.game = '${JSON.stringify(history)}'; localStorage.has_read_guide = true`,
    })

    await this.send("Page.navigate", { url: this.url })
    await this.within(30, "the page loads", () => this.text(".bench h2"))
    await this.send("Page.removeScriptToEvaluateOnNewDocument", { identifier })
  }

  async within(seconds, what, condition) {
    const end = Date.now() + seconds * 1000
    while (!(await condition())) {
      assert(Date.now() < end, `expected within ${seconds} seconds: ${what}`)
      await sleep(50)
    }
  }

  text(selector) {
    return this.run(selector => document.querySelector(selector)?.textContent, selector)
  }

  savedSteps() {
    return this.run(() => JSON.parse(localStorage.game).steps)
  }

  // Clicks the middle of the first match, so many times in a row.
  async click(selector, times = 1) {
    const { x, y, width, height } = await this.run(
      selector => document.querySelector(selector).getBoundingClientRect().toJSON(),
      selector,
    )

    const place = { x: x + width / 2, y: y + height / 2 }
    await this.send("Input.dispatchMouseEvent", { type: "mouseMoved", ...place })
    for (let clickCount = 1; clickCount <= times; clickCount++) {
      for (const type of ["mousePressed", "mouseReleased"]) {
        await this.send("Input.dispatchMouseEvent", { type, ...place, button: "left", clickCount })
      }
    }
  }

  resize(width, height) {
    const metrics = { width, height, deviceScaleFactor: 1, mobile: false }
    return this.send("Emulation.setDeviceMetricsOverride", metrics)
  }
}

export async function withTab(steps) {
  const browser = launch()
  const server = createServer().listen(0, "127.0.0.1")
  try {
    const { targetId } = await browser.send("Target.createTarget", { url: "about:blank" })
    const { sessionId } = await browser.send("Target.attachToTarget", { targetId, flatten: true })
    const url = `http://127.0.0.1:${server.address().port}/`
    const tab = new Tab(url, (method, params) => browser.send(method, params, sessionId))
    server.on("request", (request, response) => tab.answer(request, response))
    await tab.send("Page.enable")
    await tab.resize(1280, 800)
    await steps(tab)
  } finally {
    server.close().closeAllConnections()
    await browser.close()
  }
}
