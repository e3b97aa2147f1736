// Opens the built site in Chromium, for the scripts that need what a page test's tab hasn't got.
import { spawn } from "node:child_process"
import { once } from "node:events"
import { mkdtempSync, readFile, rmSync } from "node:fs"
import { createServer } from "node:http"
import { tmpdir } from "node:os"
import { extname, join } from "node:path"
import { setTimeout as sleep } from "node:timers/promises"

const types = { ".html": "text/html", ".js": "text/javascript", ".svg": "image/svg+xml" }

function serve(request, response) {
  const path = new URL(request.url, "http://127.0.0.1").pathname.replace(/\/$/, "/index.html")
  readFile(join(process.env.SITE, path), (error, body) => {
    response.writeHead(error ? 404 : 200, { "content-type": types[extname(path)] ?? "text/plain" })
    response.end(body)
  })
}

// Returns a function that sends a DevTools command, and gives its result.
function connect(browser) {
  const replies = []
  let unread = ""
  browser.stdio[4].setEncoding("utf8").on("data", text => {
    const messages = (unread + text).split("\0")
    unread = messages.pop()
    for (const message of messages.map(it => JSON.parse(it))) replies[message.id]?.(message)
  })

  return (method, params, sessionId) => new Promise((resolve, reject) => {
    const id = replies.length
    replies.push(({ result, error }) => error ? reject(new Error(error.message)) : resolve(result))
    browser.stdio[3].write(JSON.stringify({ id, method, params, sessionId }) + "\0")
  })
}

// Calls `use` with the page, paused at 17:08:00. `media` has the values of any media features.
export async function withPage({ width, height, pixelRatio = 1, isTouch = false, media = {} }, use) {
  const server = createServer(serve).listen(0, "127.0.0.1")
  const profile = mkdtempSync(join(tmpdir(), "taxis-"))
  const flags = ["--headless", "--remote-debugging-pipe", `--user-data-dir=${profile}`]

  // Chromium won't start as root with its sandbox.
  if (process.getuid() === 0) flags.push("--no-sandbox")
  const browser = spawn(process.env.CHROME_PATH ?? "chromium", flags, {
    stdio: ["ignore", "ignore", "ignore", "pipe", "pipe"],
  })

  const command = connect(browser)
  try {
    const { targetId } = await command("Target.createTarget", { url: "about:blank" })
    const { sessionId } = await command("Target.attachToTarget", { targetId, flatten: true })
    const send = (method, params) => command(method, params, sessionId)

    // Runs a function in the page.
    async function run(code, ...values) {
      const expression = `(${code})(...${JSON.stringify(values)})`
      const reply = await send("Runtime.evaluate", { expression, returnByValue: true, awaitPromise: true })
      if (reply.exceptionDetails) throw new Error(reply.exceptionDetails.exception.description)
      return reply.result.value
    }

    async function until(condition) {
      for (let tries = 0; !await run(condition); tries++) {
        if (tries === 1200) throw new Error(`this never came true: ${condition}`)
        await sleep(100)
      }
    }

    const features = Object.entries({ "prefers-reduced-motion": "reduce", ...media })
    await send("Emulation.setEmulatedMedia", { features: features.map(([name, value]) => ({ name, value })) })
    await send("Emulation.setDeviceMetricsOverride", { width, height, deviceScaleFactor: pixelRatio, mobile: isTouch })
    await send("Emulation.setTouchEmulationEnabled", { enabled: isTouch })
    await send("Page.navigate", { url: `http://127.0.0.1:${server.address().port}/` })
    await until(() => document.querySelector("#play") !== null)
    await use({ send, run, until })
  } finally {
    command("Browser.close")
    await once(browser, "exit")
    server.close()
    rmSync(profile, { recursive: true, force: true, maxRetries: 10 })
  }
}
