// Opens the built page in a Chromium of its own, whose canvases are on a GPU that's drawn in software.
import { spawn, spawnSync } from "node:child_process"
import { once } from "node:events"
import { mkdtempSync, readFile, rmSync } from "node:fs"
import { createServer } from "node:http"
import { tmpdir } from "node:os"
import { extname, join } from "node:path"

const types = { ".html": "text/html", ".js": "text/javascript", ".css": "text/css" }

export const chromium = [process.env.CHROME, process.env.CHROME_PATH, "chromium", "google-chrome"]
  .find(name => name && spawnSync(name, ["--version"]).status === 0)

async function serve(site) {
  const server = createServer((request, response) => {
    const { pathname } = new URL(request.url, "http://site")
    const file = join(site, pathname === "/" ? "index.html" : pathname)
    readFile(file, (error, body) => {
      response.writeHead(error ? 404 : 200, { "content-type": types[extname(file)] ?? "text/plain" })
      response.end(body)
    })
  })

  await once(server.listen(0, "127.0.0.1"), "listening")
  return server
}

// Gives a function that calls the DevTools protocol, whose messages each end with a zero byte.
function connect(browser) {
  const waiting = new Map()
  let lastId = 0
  let unread = ""
  browser.stdio[4].setEncoding("utf8").on("data", text => {
    const messages = (unread + text).split("\0")
    unread = messages.pop()
    for (const message of messages.map(it => JSON.parse(it))) waiting.get(message.id)?.(message)
  })

  return (method, params, sessionId) =>
    new Promise((resolve, reject) => {
      const id = ++lastId
      waiting.set(id, ({ error, result }) => (error ? reject(Error(error.message)) : resolve(result)))
      browser.stdio[3].write(JSON.stringify({ id, method, params, sessionId }) + "\0")
    })
}

export async function openPage(site) {
  const server = await serve(site)
  const profile = mkdtempSync(join(tmpdir(), "coin-"))
  const flags = [
    "--headless",
    "--remote-debugging-pipe",
    `--user-data-dir=${profile}`,
    "--window-size=1280,950",
    "--hide-scrollbars",
    "--use-angle=swiftshader",
    "--ignore-gpu-blocklist",
    "--disable-gpu-process-crash-limit",
    ...(process.env.STET_NO_BROWSER_SANDBOX || process.getuid() === 0 ? ["--no-sandbox"] : []),
  ]

  const stdio = ["ignore", "ignore", "ignore", "pipe", "pipe"]
  const browser = spawn(chromium, flags, { stdio, timeout: 300_000 })
  const call = connect(browser)
  const { targetId } = await call("Target.createTarget", { url: "about:blank" })
  const { sessionId } = await call("Target.attachToTarget", { targetId, flatten: true })
  await call("Page.navigate", { url: `http://127.0.0.1:${server.address().port}/` }, sessionId)

  return {
    // Calls a function in the page.
    async run(code, ...values) {
      const expression = `(${code})(...${JSON.stringify(values)})`
      const options = { expression, awaitPromise: true, returnByValue: true, userGesture: true }
      const { result, exceptionDetails } = await call("Runtime.evaluate", options, sessionId)
      if (exceptionDetails) throw Error(result.description)
      return result.value
    },

    restartGraphics: () => call("Browser.crashGpuProcess"),

    async close() {
      call("Browser.close")
      await once(browser, "exit")
      server.close()
      rmSync(profile, { recursive: true, force: true, maxRetries: 10 })
    },
  }
}
