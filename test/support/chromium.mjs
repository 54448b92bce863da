// Opens the built site in Chromium, in real time, for what a page test can't hear or do.
import { spawn } from "node:child_process"
import { once } from "node:events"
import { existsSync, mkdtempSync, readFileSync } from "node:fs"
import { rm } from "node:fs/promises"
import { createServer } from "node:http"
import { tmpdir } from "node:os"
import { extname, join } from "node:path"
import { setTimeout as sleep } from "node:timers/promises"

const types = { ".html": "text/html", ".js": "text/javascript", ".css": "text/css" }

function serve(request, response) {
  const path = new URL(request.url, "http://127.0.0.1").pathname
  const file = join(process.env.SITE, path === "/" ? "index.html" : path)
  if (!existsSync(file)) return response.writeHead(404).end()
  response.writeHead(200, { "content-type": types[extname(file)] ?? "" }).end(readFileSync(file))
}

// Gives a function that sends a DevTools command, and waits for its result.
function connect(chromium) {
  const replies = new Map()
  let unread = ""
  chromium.stdio[4].setEncoding("utf8").on("data", text => {
    const messages = (unread + text).split("\0")
    unread = messages.pop()
    for (const message of messages.map(each => JSON.parse(each))) replies.get(message.id)?.(message)
  })

  return (method, params, sessionId) => new Promise((resolve, reject) => {
    const id = replies.size + 1
    replies.set(id, ({ result, error }) => error ? reject(Error(error.message)) : resolve(result))
    chromium.stdio[3].write(JSON.stringify({ id, method, params, sessionId }) + "\0")
  })
}

export async function waitUntil(what, condition) {
  for (const limit = Date.now() + 40_000; !await condition(); await sleep(20)) {
    if (Date.now() > limit) throw Error(`It never happened that ${what}.`)
  }
}

// Each tab runs `setUp` before its page, and waits for Play, since it asks for reduced motion.
async function openTab(send, url, setUp) {
  const { targetId } = await send("Target.createTarget", { url: "about:blank" })
  const { sessionId } = await send("Target.attachToTarget", { targetId, flatten: true })

  async function run(code, ...args) {
    const expression = `(${code})(...${JSON.stringify(args)})`
    const options = { expression, returnByValue: true, awaitPromise: true, userGesture: true }
    const { result, exceptionDetails } = await send("Runtime.evaluate", options, sessionId)
    if (exceptionDetails) throw Error(exceptionDetails.exception.description)
    return result.value
  }

  const click = label => run(label => {
    const buttons = [...document.querySelectorAll("button")]
    buttons.find(button => (button.ariaLabel ?? button.textContent) === label).click()
  }, label)

  // This waits for a page that can be asked questions.
  async function navigate(method, params) {
    await send(method, params, sessionId)
    await sleep(500)
    const isReady = () => location.protocol !== "http:" || document.querySelector(".date") !== null
    await waitUntil("the page opened", () => run(isReady).catch(() => false))
  }

  const visit = address => navigate("Page.navigate", { url: new URL(address, url).href })

  async function go(steps) {
    const { entries, currentIndex } = await send("Page.getNavigationHistory", {}, sessionId)
    await navigate("Page.navigateToHistoryEntry", { entryId: entries[currentIndex + steps].id })
  }

  await send("Page.enable", {}, sessionId)
  await send("Page.addScriptToEvaluateOnNewDocument", { source: `(${setUp})()` }, sessionId)
  await visit(url)
  return { run, click, visit, go, close: () => send("Target.closeTarget", { targetId }) }
}

export async function withChromium(flags, work) {
  const server = createServer(serve).listen(0, "127.0.0.1")
  await once(server, "listening")
  const profile = mkdtempSync(join(tmpdir(), "hiccup-"))
  const chromium = spawn(
    process.env.CHROME_PATH ?? process.env.CHROME ?? "chromium",
    [
      "--headless",
      "--no-sandbox",
      "--remote-debugging-pipe",
      "--force-prefers-reduced-motion",
      "--window-size=500,800",
      `--user-data-dir=${profile}`,
      ...flags,
    ],
    { stdio: ["ignore", "ignore", "ignore", "pipe", "pipe"], timeout: 240_000 },
  )

  const exit = once(chromium, "exit")
  const send = connect(chromium)
  const origin = `http://127.0.0.1:${server.address().port}`
  server.unref()
  try {
    await work({ send, open: (address, setUp = () => {}) => openTab(send, origin + address, setUp) })
  } finally {
    send("Browser.close")
    await exit
    await rm(profile, { recursive: true, force: true, maxRetries: 10 })
  }
}
