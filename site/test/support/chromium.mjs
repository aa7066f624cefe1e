// Serves the built site, and opens it in a Chromium that's driven over its DevTools pipe.
import { spawn } from "node:child_process"
import { EventEmitter, once } from "node:events"
import { mkdtemp, readFile, rm } from "node:fs/promises"
import { createServer } from "node:http"
import { tmpdir } from "node:os"
import { extname, join } from "node:path"

const contentTypes = { ".html": "text/html", ".js": "text/javascript", ".css": "text/css" }

async function serve(folder) {
  const server = createServer(async (request, response) => {
    const { pathname } = new URL(request.url, "http://127.0.0.1")
    const file = join(folder, pathname === "/" ? "index.html" : pathname)
    const body = await readFile(file).catch(() => null)
    const type = contentTypes[extname(file)] ?? "text/plain"
    response.writeHead(body ? 200 : 404, { "content-type": type }).end(body)
  })
  await once(server.listen(0, "127.0.0.1"), "listening")
  return server
}

// Chromium is found and sandboxed by the same variables as in Stet's own page tests.
function launch(profile) {
  const { CHROME, CHROME_PATH, STET_NO_BROWSER_SANDBOX } = process.env
  const flags = ["--headless", "--remote-debugging-pipe", `--user-data-dir=${profile}`]
  if (STET_NO_BROWSER_SANDBOX === "1") flags.push("--no-sandbox")

  const stdio = ["ignore", "ignore", "ignore", "pipe", "pipe"]
  return spawn(CHROME || CHROME_PATH || "chromium", flags, { stdio })
}

// Each message is JSON that ends with a zero byte. A reply has an id, and an event a method.
function connect(chromium) {
  const messages = new EventEmitter()
  let unread = ""
  chromium.stdio[4].setEncoding("utf8").on("data", chunk => {
    const texts = chunk.split("\0")
    texts[0] = unread + texts[0]
    unread = texts.pop()
    for (const message of texts.map(text => JSON.parse(text))) {
      messages.emit(`${message.id ?? message.method}`, message)
    }
  })

  let lastId = 0
  async function send(method, params, sessionId) {
    const id = ++lastId
    chromium.stdio[3].write(JSON.stringify({ id, method, params, sessionId }) + "\0")
    const [reply] = await once(messages, `${id}`, { signal: AbortSignal.timeout(120_000) })
    if (reply.error) throw new Error(`${method}: ${reply.error.message}`)
    return reply.result
  }

  return { messages, send }
}

// Runs in the page, and gives every script that's evaluated there these three helpers.
function addHelpers() {
  window.buttonLabeled = label =>
    [...document.querySelectorAll("button")].find(it => (it.ariaLabel ?? it.textContent) === label)

  window.nextFrame = () => new Promise(resolve => requestAnimationFrame(resolve))

  window.until = async condition => {
    while (!condition()) await nextFrame()
  }
}

// The script `preamble` runs at each visit, before the page's own.
export async function openSite(folder, preamble = "") {
  const server = await serve(folder)
  const profile = await mkdtemp(join(tmpdir(), "stair-"))
  const chromium = launch(profile)
  const closed = once(chromium, "close")
  const { messages, send } = connect(chromium)
  const { targetId } = await send("Target.createTarget", { url: "about:blank" })
  const { sessionId } = await send("Target.attachToTarget", { targetId, flatten: true })
  await send("Page.enable", {}, sessionId)
  for (const source of [`(${addHelpers})()`, preamble]) {
    await send("Page.addScriptToEvaluateOnNewDocument", { source }, sessionId)
  }

  return {
    send: (method, params) => send(method, params, sessionId),

    async visit(path = "/") {
      const loaded = once(messages, "Page.loadEventFired")
      const url = `http://127.0.0.1:${server.address().port}${path}`
      await send("Page.navigate", { url }, sessionId)
      await loaded
    },

    async evaluate(expression) {
      const params = { expression, awaitPromise: true, returnByValue: true }
      const { result, exceptionDetails } = await send("Runtime.evaluate", params, sessionId)
      if (exceptionDetails) throw new Error(result.description)
      return result.value
    },

    // Presses a button as a person would, which lets the page make sound.
    async click(label) {
      const { x, y } = await this.evaluate(`(async () => {
        const find = () => buttonLabeled(${JSON.stringify(label)})
        await until(find)
        find().scrollIntoView({ block: "center", behavior: "instant" })
        const box = find().getBoundingClientRect()
        return { x: box.x + box.width / 2, y: box.y + box.height / 2 }
      })()`)
      for (const type of ["mousePressed", "mouseReleased"]) {
        await this.send("Input.dispatchMouseEvent", { type, x, y, button: "left", clickCount: 1 })
      }
    },

    // Presses the buttons within one frame, so that no time passes on the stair in between.
    async clickAtOnce(...labels) {
      await this.evaluate(`
        for (const label of ${JSON.stringify(labels)}) buttonLabeled(label).click()
        nextFrame()
      `)
    },

    async close() {
      server.close()
      await send("Browser.close")
      await closed
      await rm(profile, { recursive: true, maxRetries: 10 })
    },
  }
}
