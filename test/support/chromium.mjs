// Drives the built site in Chromium, on the real clock. A page test's clock stands still while the
// page works, so it can't press anything meanwhile.
import { spawn } from "node:child_process"
import { once } from "node:events"
import { mkdtempSync, readFile, rmSync } from "node:fs"
import { createServer } from "node:http"
import { tmpdir } from "node:os"
import { extname, join } from "node:path"

export const sleep = ms => new Promise(resolve => setTimeout(resolve, ms))

const types = { ".html": "text/html", ".js": "text/javascript", ".svg": "image/svg+xml" }

async function serve(site) {
  const server = createServer((request, response) => {
    const path = request.url === "/" ? "/index.html" : request.url
    readFile(join(site, path), (error, body) => {
      response.writeHead(error ? 404 : 200, { "content-type": types[extname(path)] ?? "text/plain" })
      response.end(body)
    })
  })

  await once(server.listen(0, "127.0.0.1"), "listening")
  return server
}

// Returns a function that sends Chromium a command, and waits for its reply.
function connect(chromium) {
  const waiting = new Map()
  let unread = "", lastId = 0
  chromium.stdio[4].setEncoding("utf8").on("data", text => {
    const messages = (unread + text).split("\0")
    unread = messages.pop()
    for (const message of messages.map(it => JSON.parse(it))) waiting.get(message.id)?.(message)
  })

  return (method, params = {}, sessionId) => new Promise((resolve, reject) => {
    waiting.set(++lastId, ({ result, error }) => error ? reject(Error(error.message)) : resolve(result))
    chromium.stdio[3].write(JSON.stringify({ id: lastId, method, params, sessionId }) + "\0")
  })
}

// Runs `work` with a tab, and then closes the browser.
export async function withTab(work) {
  const server = await serve(process.env.SITE)
  const profile = mkdtempSync(join(tmpdir(), "chromium-"))
  const flags = ["--headless", "--remote-debugging-pipe", `--user-data-dir=${profile}`]
  if (process.env.STET_NO_BROWSER_SANDBOX) flags.push("--no-sandbox")
  const chromium = spawn(process.env.CHROME_PATH ?? "chromium", flags, {
    stdio: ["ignore", "ignore", "ignore", "pipe", "pipe"],
    timeout: 300_000,
  })

  const send = connect(chromium)
  const closed = once(chromium, "exit")
  try {
    await Promise.race([
      openTab(send, `http://127.0.0.1:${server.address().port}/`).then(work),
      closed.then(() => { throw Error("Chromium stopped early") }),
    ])
  } finally {
    if (chromium.exitCode === null && chromium.signalCode === null) send("Browser.close")
    await closed
    server.close()
    rmSync(profile, { recursive: true, maxRetries: 10 })
  }
}

async function openTab(sendToBrowser, address) {
  const { targetId } = await sendToBrowser("Target.createTarget", { url: "about:blank" })
  const { sessionId } = await sendToBrowser("Target.attachToTarget", { targetId, flatten: true })
  const send = (method, params) => sendToBrowser(method, params, sessionId)
  await send("Emulation.setDeviceMetricsOverride", {
    width: 1280, height: 2400, deviceScaleFactor: 1, mobile: false,
  })

  // Calls a function in the page.
  async function run(code, ...args) {
    const { result, exceptionDetails } = await send("Runtime.evaluate", {
      expression: `(${code})(...${JSON.stringify(args)})`, awaitPromise: true, returnByValue: true,
    })

    if (exceptionDetails) throw Error(exceptionDetails.exception.description)
    return result.value
  }

  // Waits until the page has finished its work, and has shown the result.
  const shown = () => run(async () => {
    for (let frame = 0; frame < 5; frame++) await new Promise(requestAnimationFrame)
  })

  const texts = selector => run(it => [...document.querySelectorAll(it)].map(e => e.innerText.trim()), selector)

  // Opens the page on what was left in the browser, or else on the sample.
  async function open(stored) {
    await send("Page.navigate", { url: address + "favicon.svg" })
    await run(text => text ? localStorage.setItem("prompt-book", text) : localStorage.clear(), JSON.stringify(stored))
    await send("Page.navigate", { url: address })
    while ((await texts("#now")).length === 0) await sleep(20)
    await shown()
  }

  // The middle of the first button or tab that has this label.
  const find = label => run(it => {
    const box = [...document.querySelectorAll("button, [role=tab]")]
      .find(e => (e.ariaLabel ?? e.innerText.trim()) === it)
      .getBoundingClientRect()
    return { x: box.x + box.width / 2, y: box.y + box.height / 2 }
  }, label)

  // In these three, `at` is when the press was made, which may be before the page gets it.
  const click = (point, at = Date.now(), types = ["mousePressed", "mouseReleased"]) =>
    Promise.all(types.map(type => send("Input.dispatchMouseEvent", {
      type, ...point, button: "left", clickCount: 1, timestamp: at / 1000,
    })))

  const tap = (point, at = Date.now()) =>
    Promise.all([["touchStart", [point]], ["touchEnd", []]].map(([type, touchPoints]) =>
      send("Input.dispatchTouchEvent", { type, touchPoints, timestamp: at / 1000 })))

  const press = (keys, at = Date.now()) =>
    Promise.all(["keyDown", "keyUp"].map(type => send("Input.dispatchKeyEvent", {
      type, key: keys.at(-1), modifiers: keys.startsWith("ctrl+") ? 2 : 0, timestamp: at / 1000,
    })))

  return { send, run, shown, texts, open, find, click, tap, press }
}
