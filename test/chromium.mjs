// Drives a real Chromium on the built site, for what a page test can't do or see.
import { spawn } from "node:child_process"
import { once } from "node:events"
import { mkdtempSync, readFileSync, rmSync } from "node:fs"
import { createServer } from "node:http"
import { tmpdir } from "node:os"
import { join } from "node:path"
import { setTimeout as sleep } from "node:timers/promises"
import { isDeepStrictEqual } from "node:util"

export { sleep }

// Besides the site, this has an empty page at /blank. At /later it has the site under another
// script's name, which is how a page knows one release from the next.
const server = createServer(({ url }, response) => {
  const type = url.endsWith(".js") ? "text/javascript" : "text/html"
  try {
    const body = contents(url)
    response.writeHead(200, { "content-type": type }).end(body)
  } catch {
    response.writeHead(404).end()
  }
})

function contents(path) {
  if (path == "/blank") return ""
  if (path == "/later") return contents("/").replaceAll(/(main[-\w]*)\.js/g, "$1LATER.js")
  const file = path == "/" ? "index.html" : path.replace("LATER", "")
  return readFileSync(join(process.env.SITE, file), "utf8")
}

await once(server.listen(0, "127.0.0.1").unref(), "listening")
const origin = `http://127.0.0.1:${server.address().port}`

// Runs a case in a browser of its own, and reports how it went.
export async function check(title, steps) {
  const browser = new Browser()
  try {
    browser.start()
    await steps(browser)
    console.log(`passed: ${title}`)
  } catch (error) {
    console.log(`FAILED: ${title}\n${error.message}`)
    process.exitCode = 1
  } finally {
    await browser.kill()
    rmSync(browser.profile, { recursive: true, maxRetries: 10 })
  }
}

// Asks until the answer is the one that's wanted, and fails if it isn't in time.
export async function becomes(ask, wanted, milliseconds = 20_000) {
  const deadline = Date.now() + milliseconds
  for (;;) {
    const answer = await ask().catch(error => error.message)
    if (isDeepStrictEqual(answer, wanted)) return
    if (Date.now() > deadline) {
      throw new Error(`wanted ${JSON.stringify(wanted)}, and got ${JSON.stringify(answer)}`)
    }

    await sleep(50)
  }
}

class Browser {
  profile = mkdtempSync(join(tmpdir(), "paid-by-the-mile-"))
  #process
  #replies = new Map()

  start() {
    const flags = ["--headless", "--remote-debugging-pipe", `--user-data-dir=${this.profile}`]
    flags.push("--no-first-run", "--disable-background-networking")

    // Chromium's own sandbox isn't available to root.
    if (process.getuid() == 0) flags.push("--no-sandbox")
    this.#process = spawn(process.env.CHROME_PATH ?? "chromium", flags, {
      detached: true,
      stdio: ["ignore", "ignore", "ignore", "pipe", "pipe"],
    })

    let unread = ""
    for (const pipe of this.#process.stdio.slice(3)) pipe.on("error", () => {})
    this.#process.stdio[4].setEncoding("utf8").on("data", text => {
      const messages = (unread + text).split("\0")
      unread = messages.pop()
      for (const message of messages.map(JSON.parse)) this.#replies.get(message.id)?.(message)
    })
  }

  // Sends a DevTools command.
  send(method, params, sessionId) {
    const id = this.#replies.size + 1
    this.#process.stdio[3].write(JSON.stringify({ id, method, params, sessionId }) + "\0")
    return new Promise((resolve, reject) => {
      this.#replies.set(id, ({ result, error }) => error ? reject(error) : resolve(result))
      setTimeout(() => reject(new Error(`no answer to ${method}`)), 60_000).unref()
    })
  }

  async close() {
    await Promise.all([once(this.#process, "exit"), this.send("Browser.close")])
  }

  // Ends all of its processes at once, as a crash would.
  async kill() {
    if (this.#process.exitCode !== null || this.#process.signalCode !== null) return
    process.kill(-this.#process.pid, "SIGKILL")
    await once(this.#process, "exit")
  }

  // Opens a window, with no gliding, and waits until the game takes orders. `prepare` runs before
  // the page's script.
  async open({ path = "/", width = 1366, height = 657, mobile = false, prepare = () => {} } = {}) {
    const { targetId } = await this.send("Target.createTarget", { url: "", newWindow: true })
    const { sessionId } = await this.send("Target.attachToTarget", { targetId, flatten: true })
    const tab = new Tab((method, params) => this.send(method, params, sessionId))
    const deviceScaleFactor = mobile ? 2 : 1
    await tab.send("Emulation.setDeviceMetricsOverride", { width, height, mobile, deviceScaleFactor })
    await tab.send("Emulation.setTouchEmulationEnabled", { enabled: mobile })
    await tab.send("Emulation.setEmulatedMedia", {
      features: [{ name: "prefers-reduced-motion", value: "reduce" }],
    })

    await tab.send("Page.enable")
    await tab.send("Page.addScriptToEvaluateOnNewDocument", { source: `(${prepare})()` })
    await tab.send("Page.navigate", { url: origin + path })
    if (path != "/blank") await tab.ready()
    return tab
  }
}

class Tab {
  constructor(send) { this.send = send }

  // Calls a function in the page.
  async run(code, ...values) {
    const { result, exceptionDetails } = await this.send("Runtime.evaluate", {
      expression: `(${code})(...${JSON.stringify(values)})`,
      returnByValue: true,
      awaitPromise: true,
    })

    if (exceptionDetails) throw new Error(result.description)
    return result.value
  }

  ready() { return becomes(() => this.run(() => document.querySelector("main").inert), false) }

  // Waits until the elements that match a selector have these texts.
  shows(selector, ...texts) {
    const read = selector => [...document.querySelectorAll(selector)].map(it => it.textContent.trim())
    return becomes(() => this.run(read, selector), texts)
  }

  // Presses a button as soon as it can be pressed.
  click(label) {
    const press = label => {
      const button = [...document.querySelectorAll("button:enabled")]
        .find(it => (it.ariaLabel ?? it.textContent.trim()) == label)
      button?.click()
      return button ? label : "no such button"
    }

    return becomes(() => this.run(press, label), label)
  }

  async press_on_chart(key) {
    await this.run(() => document.querySelector("canvas").focus())
    for (const type of ["keyDown", "keyUp"]) {
      await this.send("Input.dispatchKeyEvent", { type, key, code: key })
    }
  }

  // Holds the page's clock still, so that a slow machine can't miss a moment.
  hold_clock() {
    return this.run(async () => {
      window.held = Date.now()
      Date.now = () => held
      await new Promise(requestAnimationFrame)
    })
  }

  // Moves a held clock on, and lets the game catch up with it.
  pass_time(milliseconds) {
    return this.run(async milliseconds => {
      held += milliseconds
      for (const _ of [1, 2]) await new Promise(requestAnimationFrame)
    }, milliseconds)
  }
}
