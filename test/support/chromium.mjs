// Plays the built site in Chromium, for what a page test's tab can't do. It runs on the real clock,
// so a script waits for what it expects, and doesn't count on how long that takes.
import { spawn } from "node:child_process"
import { once } from "node:events"
import { mkdtemp, readFile, rm } from "node:fs/promises"
import { createServer } from "node:http"
import { tmpdir } from "node:os"
import { extname, join } from "node:path"
import { setTimeout as sleep } from "node:timers/promises"

const types = { ".html": "text/html", ".js": "text/javascript", ".css": "text/css" }

async function serve(request, response) {
  if (request.url == "/elsewhere") return response.end("Another page")
  const path = request.url == "/" ? "/index.html" : request.url
  const body = await readFile(join(process.env.SITE, path)).catch(() => null)
  response.writeHead(body ? 200 : 404, { "content-type": types[extname(path)] ?? "text/plain" })
  response.end(body)
}

// Runs `play` with a new tab, and then closes the browser.
export async function withTab(play) {
  const server = createServer(serve).listen(0, "127.0.0.1")
  await once(server, "listening")
  const profile = await mkdtemp(join(tmpdir(), "carpet-"))
  const browser = spawn(
    process.env.CHROME_PATH ?? process.env.CHROME ?? "chromium",
    ["--headless", "--no-sandbox", "--remote-debugging-pipe", `--user-data-dir=${profile}`],
    { stdio: ["ignore", "ignore", "ignore", "pipe", "pipe"], timeout: 300_000 },
  )

  const closed = once(browser, "close")
  const call = connect(browser.stdio[3], browser.stdio[4])
  try {
    const { targetId } = await call("Target.createTarget", { url: "about:blank" })
    const { sessionId } = await call("Target.attachToTarget", { targetId, flatten: true })
    const send = (method, params) => call(method, params, sessionId)
    await play(new Tab(send, `http://127.0.0.1:${server.address().port}`))
  } finally {
    call("Browser.close")
    await closed
    server.close()
    await rm(profile, { recursive: true, maxRetries: 5 })
  }
}

// Returns a function that makes a call of the DevTools protocol.
function connect(input, output) {
  const waiting = new Map()
  let calls = 0, unread = ""
  output.setEncoding("utf8").on("data", text => {
    const messages = (unread + text).split("\0")
    unread = messages.pop()
    for (const message of messages.map(it => JSON.parse(it))) waiting.get(message.id)?.(message)
  })

  return (method, params, sessionId) => new Promise((resolve, reject) => {
    waiting.set(++calls, ({ error, result }) => {
      error ? reject(new Error(`${method}: ${error.message}`)) : resolve(result)
    })

    input.write(JSON.stringify({ id: calls, method, params, sessionId }) + "\0")
  })
}

class Tab {
  constructor(send, site) { Object.assign(this, { send, site }) }

  visit(path) { return this.send("Page.navigate", { url: this.site + path }) }

  // Calls a function in the page.
  async ask(question, ...values) {
    const expression = `(${question})(...${JSON.stringify(values)})`
    const answer = await this.send("Runtime.evaluate", { expression, returnByValue: true })
    if (answer.exceptionDetails) throw new Error(answer.result.description)
    return answer.result.value
  }

  // Returns the function's answer, as soon as it has one. A page that's loading can't be asked.
  async until(what, question, ...values) {
    for (let tries = 0; tries < 300; tries++) {
      const answer = await this.ask(question, ...values).catch(() => false)
      if (answer) return answer
      await sleep(100)
    }

    throw new Error(`expected that ${what}`)
  }

  // Waits for a button, and returns its middle in pixels of the screen, which a zoom changes.
  placeOf(label) {
    return this.until(`there's a button "${label}"`, label => {
      const box = [...document.querySelectorAll("button")]
        .find(button => (button.ariaLabel ?? button.textContent) == label)
        .getBoundingClientRect()
      const { offsetLeft, offsetTop, scale } = visualViewport
      return [
        (box.x + box.width / 2 - offsetLeft) * scale,
        (box.y + box.height / 2 - offsetTop) * scale,
      ]
    }, label)
  }

  resize(width, height, mobile = false) {
    const screen = { width, height, deviceScaleFactor: 1, mobile }
    return this.send("Emulation.setDeviceMetricsOverride", screen)
  }

  async addTouchScreen(width, height) {
    await this.resize(width, height, true)
    await this.send("Emulation.setTouchEmulationEnabled", { enabled: true, maxTouchPoints: 5 })
  }

  // Each finger comes down at [x, y], slides by [across, down] if those follow, and lifts.
  async touch(...fingers) {
    const send = (type, touchPoints) => this.send("Input.dispatchTouchEvent", { type, touchPoints })

    // Chromium multiplies these places by the zoom.
    const scale = await this.ask(() => visualViewport.scale)
    const at = share => fingers.map(([x, y, across = 0, down = 0], id) => {
      return { id, x: (x + across * share) / scale, y: (y + down * share) / scale }
    })

    await send("touchStart", at(0))
    if (fingers.some(finger => finger.length > 2)) {
      for (let step = 1; step <= 8; step++) await send("touchMove", at(step / 8))

      // Fingers that lift while they're moving would fling the page.
      await sleep(300)
    }

    await send("touchEnd", [])
  }

  async tap(label) { await this.touch(await this.placeOf(label)) }

  // The place is in pixels of the screen, and Chromium multiplies what it's sent by the zoom.
  async clickAt([x, y]) {
    const scale = await this.ask(() => visualViewport.scale)
    const click = { x: x / scale, y: y / scale, button: "left", clickCount: 1 }
    await this.send("Input.dispatchMouseEvent", { type: "mousePressed", ...click })
    await this.send("Input.dispatchMouseEvent", { type: "mouseReleased", ...click })
  }

  async click(label) { await this.clickAt(await this.placeOf(label)) }

  // The type is "keyDown" or "keyUp".
  key(type, code) { return this.send("Input.dispatchKeyEvent", { type, code, key: code }) }
}
