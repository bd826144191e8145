// Drives a real Chromium, for what a page test can't do: kill it, keep a tab busy, or change the
// release under an open tab.
import { spawn } from "node:child_process"
import { once } from "node:events"
import { mkdtempSync, readFileSync, rmSync } from "node:fs"
import { createServer } from "node:http"
import { tmpdir } from "node:os"
import { extname, join } from "node:path"
import { setTimeout as sleep } from "node:timers/promises"
import { isDeepStrictEqual } from "node:util"

export { sleep }

const types = { ".html": "text/html", ".js": "text/javascript", ".css": "text/css", ".svg": "image/svg+xml" }

// Runs one case, with a profile and an address of its own.
export async function check(title, steps) {
  const browser = new Browser()
  try {
    await browser.start()
    await steps(browser)
    console.log(`passed: ${title}`)
  } catch (error) {
    console.error(`FAILED: ${title}\n  ${error.message}`)
    process.exitCode = 1
  } finally {
    await browser.end()
  }
}

// Waits for the page to give this answer.
export async function expect(ask, wanted, seconds = 20) {
  const deadline = Date.now() + seconds * 1000
  for (;;) {
    const answer = await ask()
    if (isDeepStrictEqual(answer, wanted)) return
    if (Date.now() > deadline) throw Error(`wanted ${JSON.stringify(wanted)}, got ${JSON.stringify(answer)}`)
    await sleep(20)
  }
}

class Browser {
  // The folder that's being served.
  site = process.env.SITE
  profile = mkdtempSync(join(tmpdir(), "ring-"))
  // What happens while a tab is kept busy.
  whileBusy = async () => {}
  replies = new Map()
  calls = 0

  server = createServer((request, response) => {
    if (request.url === "/busy") return this.whileBusy().finally(() => response.end())
    const file = join(this.site, request.url === "/" ? "index.html" : request.url)
    try {
      const body = readFileSync(file)
      response.writeHead(200, { "content-type": types[extname(file)], "cache-control": "no-store" }).end(body)
    } catch {
      response.writeHead(404).end()
    }
  })

  async start() {
    await once(this.server.listen(0, "127.0.0.1"), "listening")
    await this.launch()
  }

  async launch() {
    const flags = ["--headless", "--no-sandbox", "--remote-debugging-pipe", `--user-data-dir=${this.profile}`]
    const stdio = ["ignore", "ignore", "ignore", "pipe", "pipe"]
    const program = process.env.CHROME_PATH ?? process.env.CHROME ?? "chromium"
    this.process = spawn(program, flags, { stdio, detached: true })
    await once(this.process, "spawn")
    let unread = ""
    this.process.stdio[4].on("error", () => {}).setEncoding("utf8").on("data", text => {
      const messages = (unread + text).split("\0")
      unread = messages.pop()
      for (const message of messages.map(it => JSON.parse(it))) this.replies.get(message.id)?.(message)
    })
  }

  async send(method, params = {}, sessionId) {
    const id = ++this.calls
    const reply = new Promise(resolve => this.replies.set(id, resolve))
    this.process.stdio[3].write(JSON.stringify({ id, method, params, sessionId }) + "\0")
    const { result, error } = await Promise.race([reply, sleep(120_000, { error: { message: "no reply" } }, { ref: false })])
    if (error) throw Error(`${method}: ${error.message}`)
    return result
  }

  async kill() {
    const ended = once(this.process, "exit")
    process.kill(-this.process.pid, "SIGKILL")
    await ended
  }

  async crash() {
    await this.kill()
    await sleep(200)
    await this.launch()
  }

  async end() {
    this.server.close()
    if (this.process?.pid) await this.kill()
    rmSync(this.profile, { recursive: true, maxRetries: 10 })
  }

  // Opens the page in a window of its own.
  async open(fragment = "") {
    const url = `http://127.0.0.1:${this.server.address().port}/${fragment}`
    const { targetId } = await this.send("Target.createTarget", { url: "about:blank", newWindow: true, width: 1280, height: 1400 })
    const { sessionId } = await this.send("Target.attachToTarget", { targetId, flatten: true })
    const tab = new Tab((method, params) => this.send(method, params, sessionId))
    await tab.send("Page.navigate", { url })
    await tab.loaded()
    return tab
  }
}

class Tab {
  constructor(send) { this.send = send }

  // Calls the function in the page.
  async run(code, ...args) {
    const expression = `(${code})(...${JSON.stringify(args)})`
    const reply = await this.send("Runtime.evaluate", { expression, awaitPromise: true, returnByValue: true })
    if (reply.exceptionDetails) throw Error(reply.exceptionDetails.exception.description)
    return reply.result.value
  }

  // Has the function called as each later page begins to load.
  async onEachLoad(code) {
    await this.send("Page.enable")
    await this.send("Page.addScriptToEvaluateOnNewDocument", { source: `(${code})()` })
  }

  texts(selector) {
    return this.run(selector => [...document.querySelectorAll(selector)].map(it => it.textContent), selector)
  }

  loaded() { return expect(() => this.run(() => !window.isOld && !!document.querySelector(".bench, .ending")).catch(() => false), true) }

  async reload() {
    await this.run(() => { window.isOld = true })
    await this.send("Page.reload")
    await this.loaded()
  }

  close() { return this.send("Page.close") }

  // Presses the last control whose label begins with these words, or else the first. With `isBusy`,
  // the tab is first blocked until the browser's `whileBusy` is over.
  async press(label, { isBusy = false, first = false } = {}) {
    await expect(() => this.run((label, isBusy, first) => {
      const control = [...document.querySelectorAll("button:enabled, [role=button]")]
        .filter(it => `${(it.ariaLabel ?? it.textContent).trim()} `.startsWith(`${label} `))
        .at(first ? 0 : -1)
      if (!control) return `no "${label}"`
      if (isBusy) {
        const request = new XMLHttpRequest()
        request.open("GET", "/busy", false)
        request.send()
      }

      control.dispatchEvent(new MouseEvent("click", { bubbles: true, cancelable: true }))
      return "pressed"
    }, label, isBusy, first), "pressed")
    await sleep(100)
  }

  async steps(...labels) {
    for (const label of labels) await this.press(label)
  }

  async playByHints(count) {
    for (let i = 0; i < count; i++) await this.steps("Hint", "Give it to", "Pass it on")
  }

  // Each founded family's heading, and the first sentence of its progress.
  async foundedFamilies() {
    await this.press("Families")
    const [headings, progress] = [await this.texts("#families h3"), await this.texts("#families .progress")]
    await this.press("Close")
    return headings.map((heading, i) => `${heading}: ${progress[i].split(".")[0]}`).slice(4)
  }

  // Fills in the surname, the bride, the groom and the town.
  type(names) {
    return this.run(names => document.querySelectorAll(".names input").forEach((input, i) => {
      input.value = names[i]
      input.dispatchEvent(new Event("input", { bubbles: true }))
    }), names)
  }

  async fillForm(names, motto) {
    await this.steps("Families", "Found a family")
    await this.type(names)
    await this.steps(...motto.split(" ").map(word => `Engrave ${word}`))
  }
}
