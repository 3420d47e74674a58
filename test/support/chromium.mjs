// Serves the built site, and drives a Chromium with a new profile by its DevTools protocol.
import { spawn } from "node:child_process"
import { once } from "node:events"
import { mkdtempSync, readFileSync, rmSync } from "node:fs"
import { createServer } from "node:http"
import { tmpdir } from "node:os"
import { extname, join } from "node:path"
import { setTimeout as sleep } from "node:timers/promises"

export { sleep }

export async function until(what, condition) {
  const deadline = Date.now() + 30_000
  while (!await condition()) {
    if (Date.now() > deadline) throw new Error(`Gave up waiting until ${what}.`)
    await sleep(20)
  }
}

const contentTypes = { ".html": "text/html", ".js": "text/javascript", ".svg": "image/svg+xml" }

// "/prerender?LINK" is a page that has the browser prerender LINK.
export async function serve(folder) {
  const prerendered = []
  const server = createServer((request, response) => {
    const { pathname, search } = new URL(request.url, "http://site")
    if (request.headers["sec-purpose"]?.includes("prerender") && pathname == "/") {
      prerendered.push(request.url)
    }

    if (pathname == "/prerender") {
      const link = decodeURIComponent(search.slice(1))
      const rules = JSON.stringify({ prerender: [{ urls: [link] }] })
      response.setHeader("content-type", "text/html")
      return response.end(`<script type="speculationrules">${rules}</script><a href="${link}">Go</a>`)
    }

    const file = join(folder, pathname == "/" ? "index.html" : pathname)
    response.setHeader("content-type", contentTypes[extname(file)] ?? "text/plain")
    try {
      response.end(readFileSync(file))
    } catch {
      response.writeHead(404).end()
    }
  })

  await once(server.listen(0, "127.0.0.1"), "listening")
  const origin = `http://127.0.0.1:${server.address().port}`
  return { origin, prerendered, close: () => server.close() }
}

export class Browser {
  #profile = mkdtempSync(join(tmpdir(), "profile-"))
  #waiting = new Map()
  #lastId = 0
  #process
  #exit

  // For each tab's session, that of the page which it shows.
  pages = new Map()

  constructor(origin) {
    this.origin = origin
    this.#process = spawn(
      process.env.CHROME || process.env.CHROME_PATH || "chromium",
      ["--headless", "--no-sandbox", "--remote-debugging-pipe", `--user-data-dir=${this.#profile}`],
      { stdio: ["ignore", "ignore", "ignore", "pipe", "pipe"], timeout: 120_000 },
    )

    this.#exit = once(this.#process, "exit").then(() => {
      for (const caller of this.#waiting.values()) caller.reject(new Error("Chromium has ended."))
    })

    let unfinished = ""
    this.#process.stdio[4].setEncoding("utf8").on("data", text => {
      const messages = (unfinished + text).split("\0")
      unfinished = messages.pop()
      for (const message of messages) this.#hear(JSON.parse(message))
    })
  }

  #hear({ id, result, error, method, params, sessionId }) {
    if (method == "Target.attachedToTarget" && params.targetInfo.type == "page") {
      this.pages.set(sessionId, [...this.pages.get(sessionId) ?? [], params.sessionId])
    } else if (method == "Target.detachedFromTarget" && this.pages.has(sessionId)) {
      this.pages.set(sessionId, this.pages.get(sessionId).filter(it => it != params.sessionId))
      for (const caller of this.#waiting.values()) {
        if (caller.sessionId == params.sessionId) caller.reject(new Error("The page has gone."))
      }
    }

    const caller = this.#waiting.get(id)
    if (error) caller?.reject(new Error(error.message))
    else caller?.resolve(result)
  }

  send(method, params = {}, sessionId) {
    const id = ++this.#lastId
    this.#process.stdio[3].write(JSON.stringify({ id, method, params, sessionId }) + "\0")
    return new Promise((resolve, reject) => this.#waiting.set(id, { sessionId, resolve, reject }))
  }

  // Each tab has a window of its own, so they're all in view. The session is the tab's and not its
  // page's, since Chromium otherwise prerenders nothing.
  async openBlank() {
    const blank = { url: "about:blank", newWindow: true, forTab: true, width: 1366, height: 900 }
    const { targetId } = await this.send("Target.createTarget", blank)
    const { sessionId } = await this.send("Target.attachToTarget", { targetId, flatten: true })
    const attach = { autoAttach: true, waitForDebuggerOnStart: false, flatten: true }
    await this.send("Target.setAutoAttach", attach, sessionId)
    await until("the tab has a page", () => this.pages.has(sessionId))
    return new Tab(this, targetId, sessionId)
  }

  async open(address, awaited) {
    const tab = await this.openBlank()
    await tab.visit(address, awaited)
    return tab
  }

  async close() {
    await Promise.allSettled([this.send("Browser.close"), this.#exit])
    rmSync(this.#profile, { recursive: true, maxRetries: 10 })
  }
}

class Tab {
  constructor(browser, targetId, sessionId) {
    Object.assign(this, { browser, targetId, sessionId })
  }

  send(method, params) {
    return this.browser.send(method, params, this.browser.pages.get(this.sessionId)[0])
  }

  async run(expression) {
    const { result, exceptionDetails } = await this.send("Runtime.evaluate", { expression, returnByValue: true })
    if (exceptionDetails) throw new Error(result.description)
    return result.value
  }

  has(selector) { return this.run(`!!document.querySelector(${JSON.stringify(selector)})`) }

  address() { return this.run("location.pathname + location.search") }

  // Does something that leads to another document, and waits until that has drawn `awaited`.
  async #leaveBy(step, awaited = ".plate") {
    const left = await this.run("performance.timeOrigin")
    await step()

    // A question fails if it's asked between two documents.
    const hasArrived = async () => await this.run("performance.timeOrigin") != left && this.has(awaited)
    await until(`the next page has ${awaited}`, () => hasArrived().catch(() => false))
  }

  visit(address, awaited) {
    const url = this.browser.origin + address
    return this.#leaveBy(() => this.send("Page.navigate", { url }), awaited)
  }

  reload() { return this.#leaveBy(() => this.send("Page.reload")) }

  // This fails unless the page comes from the back/forward cache.
  async back() {
    await this.#leaveBy(() => this.run("setTimeout(() => history.back())"))
    const { type } = await this.run(`performance.getEntriesByType("navigation")[0].toJSON()`)
    if (type == "back_forward") throw new Error("The page was loaded again.")
  }

  follow(selector) {
    return this.#leaveBy(() => this.run(`setTimeout(() => document.querySelector("${selector}").click())`))
  }

  async click(selector) {
    const { x, y, width, height } =
      await this.run(`document.querySelector(${JSON.stringify(selector)}).getBoundingClientRect().toJSON()`)
    const press = { x: x + width / 2, y: y + height / 2, button: "left", clickCount: 1 }
    for (const type of ["mousePressed", "mouseReleased"]) {
      await this.send("Input.dispatchMouseEvent", { type, ...press })
    }
  }

  async pressEscape() {
    for (const type of ["rawKeyDown", "keyUp"]) {
      await this.send("Input.dispatchKeyEvent", { type, key: "Escape", windowsVirtualKeyCode: 27 })
    }
  }

  close() { return this.browser.send("Target.closeTarget", { targetId: this.targetId }) }
}
