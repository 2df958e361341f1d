// Opens a built site in Chromium, for what Stet's page tests can't ask of a browser.
import { spawn } from "node:child_process"
import { once } from "node:events"
import { mkdtemp, readFile, rm } from "node:fs/promises"
import { createServer } from "node:http"
import { tmpdir } from "node:os"
import { extname, join } from "node:path"
import { setTimeout as sleep } from "node:timers/promises"

const types = { ".html": "text/html", ".js": "text/javascript", ".css": "text/css" }

function serve(site) {
  return createServer(async (request, response) => {
    const path = new URL(request.url, "http://site").pathname.replace(/\/$/, "/index.html")
    const body = await readFile(join(site, path)).catch(() => null)
    response.writeHead(body ? 200 : 404, { "content-type": types[extname(path)] ?? "text/plain" })
    response.end(body)
  }).listen(0, "127.0.0.1")
}

// Returns a function that sends a command of the DevTools protocol, and waits for its result.
function connect(chromium) {
  const waiting = new Map()
  let lastId = 0
  let unread = ""
  chromium.stdio[4].setEncoding("utf8").on("data", (text) => {
    const messages = (unread + text).split("\0")
    unread = messages.pop()
    for (const message of messages.map((it) => JSON.parse(it))) waiting.get(message.id)?.(message)
  })

  return async (method, params, sessionId) => {
    const id = ++lastId
    chromium.stdio[3].write(JSON.stringify({ id, method, params, sessionId }) + "\0")
    const { result, error } = await new Promise((resolve) => waiting.set(id, resolve))
    if (error) throw new Error(`${method}: ${error.message}`)
    return result
  }
}

async function openTab(command, url) {
  const { targetId } = await command("Target.createTarget", { url })
  const { sessionId } = await command("Target.attachToTarget", { targetId, flatten: true })
  const send = (method, params) => command(method, params, sessionId)

  // Runs a function in the page, and waits for its result.
  async function run(code, ...args) {
    const { result, exceptionDetails } = await send("Runtime.evaluate", {
      expression: `(${code})(...${JSON.stringify(args)})`,
      awaitPromise: true,
      returnByValue: true,
    })
    if (exceptionDetails) throw new Error(exceptionDetails.exception.description)
    return result.value
  }

  while (!(await run(() => document.querySelector("main") !== null))) await sleep(50)
  return { send, run }
}

// Calls `use` with a function that opens the page in a new tab. The browser has five minutes.
export async function withSite(site, use) {
  const profile = await mkdtemp(join(tmpdir(), "chromium-"))
  const server = serve(site)
  await once(server, "listening")
  const chromium = spawn(
    process.env.CHROME_PATH || process.env.CHROME || "chromium",
    ["--headless", "--no-sandbox", "--remote-debugging-pipe", `--user-data-dir=${profile}`],
    { stdio: ["ignore", "ignore", "ignore", "pipe", "pipe"], timeout: 300_000 },
  )
  const closed = once(chromium, "close")
  const command = connect(chromium)

  try {
    await Promise.race([
      use(() => openTab(command, `http://127.0.0.1:${server.address().port}/`)),
      closed.then(() => Promise.reject(new Error("Chromium closed before the test had finished"))),
    ])
  } finally {
    chromium.kill()
    await closed
    server.close()
    await rm(profile, { recursive: true, force: true, maxRetries: 5 })
  }
}
