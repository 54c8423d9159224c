// Opens the built site in Chromium, for what a page test can't set up.
import { spawn } from "node:child_process"
import { once } from "node:events"
import { mkdtempSync, readFileSync, rmSync } from "node:fs"
import { createServer } from "node:http"
import { tmpdir } from "node:os"
import { extname, join } from "node:path"

const types = {
  ".css": "text/css",
  ".html": "text/html",
  ".js": "text/javascript",
  ".svg": "image/svg+xml",
}

function serveFile(request, response) {
  const path = request.url === "/" ? "/index.html" : request.url
  try {
    const body = readFileSync(join(process.env.SITE, path))
    response.writeHead(200, { "content-type": types[extname(path)] ?? "text/plain" }).end(body)
  } catch (error) {
    if (error.code !== "ENOENT") throw error
    response.writeHead(404).end()
  }
}

// Gives a function that sends a DevTools command down the browser's pipe, and awaits its reply.
function connect(browser) {
  const waiting = new Map()
  let lastId = 0
  let unread = ""
  browser.stdio[4].setEncoding("utf8").on("data", text => {
    const messages = (unread + text).split("\0")
    unread = messages.pop()
    for (const reply of messages.map(message => JSON.parse(message))) waiting.get(reply.id)?.(reply)
  })

  return async (method, params, sessionId) => {
    const id = ++lastId
    browser.stdio[3].write(JSON.stringify({ id, method, params, sessionId }) + "\0")
    const reply = await new Promise(resolve => waiting.set(id, resolve))
    if (reply.error) throw new Error(`${method}: ${reply.error.message}`)
    return reply.result
  }
}

// Runs `play` on a new game, with these media features. It's passed a function that sends the tab a
// DevTools command.
export async function withGame(media, play) {
  const server = createServer(serveFile).listen(0, "127.0.0.1")
  await once(server, "listening")
  const profile = mkdtempSync(join(tmpdir(), "sock-dryer-"))
  const browser = spawn(
    process.env.CHROME_PATH ?? process.env.CHROME ?? "chromium",
    ["--headless", "--no-sandbox", "--remote-debugging-pipe", `--user-data-dir=${profile}`],
    { stdio: ["ignore", "ignore", "ignore", "pipe", "pipe"], timeout: 180_000 },
  )

  const closed = once(browser, "close")
  const command = connect(browser)
  try {
    const { targetId } = await command("Target.createTarget", { url: "about:blank" })
    const { sessionId } = await command("Target.attachToTarget", { targetId, flatten: true })
    const send = (method, params) => command(method, params, sessionId)
    const features = Object.entries(media).map(([name, value]) => ({ name, value }))
    await send("Emulation.setEmulatedMedia", { features })
    await send("Emulation.setDeviceMetricsOverride", {
      width: 900, height: 720, deviceScaleFactor: 2, mobile: false,
    })
    await send("Page.navigate", { url: `http://127.0.0.1:${server.address().port}/` })
    const ended = closed.then(() => Promise.reject(new Error("Chromium ended too soon")))
    await Promise.race([play(send), ended])
  } finally {
    command("Browser.close")
    await closed
    server.close()
    rmSync(profile, { recursive: true, force: true, maxRetries: 5 })
  }
}
