// Opens the built site in Chromium, for what Stet's page tests can't set or see.
import { spawn } from "node:child_process"
import { once } from "node:events"
import fs from "node:fs"
import http from "node:http"
import os from "node:os"
import path from "node:path"

// Like a static host, it answers an address that has no file with the page.
function serve(request, response) {
  let file = path.join(process.env.SITE, new URL(request.url, "http://site").pathname)
  if (!fs.statSync(file, { throwIfNoEntry: false })?.isFile()) {
    file = path.join(process.env.SITE, "index.html")
  }

  const types = { ".html": "text/html", ".js": "text/javascript", ".css": "text/css" }
  response.setHeader("content-type", types[path.extname(file)] ?? "application/octet-stream")
  response.end(fs.readFileSync(file))
}

// Returns a function that sends a DevTools command and waits for its result.
function connect(browser) {
  const waiting = []
  let unread = ""
  browser.stdio[4].setEncoding("utf8").on("data", text => {
    const messages = (unread + text).split("\0")
    unread = messages.pop()
    for (const message of messages.map(it => JSON.parse(it))) waiting[message.id]?.(message)
  })

  return async (method, params, sessionId) => {
    const { result, error } = await new Promise(resolve => {
      const id = waiting.push(resolve) - 1
      browser.stdio[3].write(`${JSON.stringify({ id, method, params, sessionId })}\0`)
    })

    if (error) throw new Error(`${method}: ${error.message}`)
    return result
  }
}

function makeTab(send, origin) {
  // Calls a function in the page. It can't use anything from this side but its arguments.
  async function run(code, ...args) {
    const expression = `(${code})(...${JSON.stringify(args)})`
    const reply = await send("Runtime.evaluate", { expression, awaitPromise: true, returnByValue: true })
    if (reply.exceptionDetails) throw new Error(reply.exceptionDetails.exception.description)
    return reply.result.value
  }

  // Waits until there's a heading, and nothing is still fading or moving.
  const settle = () => run(async () => {
    do await new Promise(requestAnimationFrame)
    while (!document.querySelector("h1") || document.getAnimations().length > 0)
  })

  async function visit(address) {
    await send("Page.navigate", { url: origin + address })
    await settle()
  }

  async function click(label) {
    await run(text => {
      [...document.querySelectorAll("button")].find(it => it.textContent === text).click()
    }, label)
    await settle()
  }

  return { send, run, settle, visit, click }
}

export async function withTab(steps) {
  const server = http.createServer(serve).listen(0, "127.0.0.1")
  await once(server, "listening")
  const profile = fs.mkdtempSync(path.join(os.tmpdir(), "chromium-"))
  const flags = ["--headless", "--remote-debugging-pipe", `--user-data-dir=${profile}`]
  if (process.getuid?.() === 0) flags.push("--no-sandbox")  // It won't start as root otherwise.
  const browser = spawn(process.env.CHROME_PATH ?? "chromium", flags, {
    stdio: ["ignore", "ignore", "ignore", "pipe", "pipe"],
    timeout: 300_000,
  })

  const exited = once(browser, "exit")
  const send = connect(browser)
  const session = async () => {
    const { targetId } = await send("Target.createTarget", { url: "about:blank" })
    const { sessionId } = await send("Target.attachToTarget", { targetId, flatten: true })
    const origin = `http://127.0.0.1:${server.address().port}`
    await steps(makeTab((method, params) => send(method, params, sessionId), origin))
  }

  try {
    await Promise.race([session(), exited.then(() => Promise.reject(new Error("Chromium ended")))])
  } finally {
    browser.kill()
    await exited.catch(() => {})
    server.close()
    fs.rmSync(profile, { recursive: true, force: true, maxRetries: 10 })
  }
}
