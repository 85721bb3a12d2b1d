// Drives the built site in Chromium, for what a page test can't see: its pixels, and whether a tab
// of the usual size survives.
import { spawn } from "node:child_process"
import { once } from "node:events"
import { mkdtemp, readFile, rm, writeFile } from "node:fs/promises"
import { createServer } from "node:http"
import { tmpdir } from "node:os"
import { extname, join } from "node:path"
import { setTimeout as sleep } from "node:timers/promises"

const types = { ".html": "text/html", ".js": "text/javascript", ".css": "text/css" }

async function serve(site) {
  const server = createServer(async (request, response) => {
    const path = request.url === "/" ? "/index.html" : request.url
    const body = await readFile(join(site, path)).catch(() => null)
    response.writeHead(body ? 200 : 404, { "content-type": types[extname(path)] ?? "text/plain" })
    response.end(body)
  })
  await once(server.listen(0, "127.0.0.1"), "listening")
  return server
}

// Returns a function that sends a command of the DevTools protocol. It fails if the tab crashes.
function connect(chromium) {
  const waiting = new Map()
  let unread = "", lastId = 0
  const failAll = why => waiting.forEach(({ reject }) => reject(new Error(why)))
  chromium.on("exit", () => failAll("Chromium stopped"))
  chromium.stdio[4].setEncoding("utf8").on("data", chunk => {
    const messages = (unread + chunk).split("\0")
    unread = messages.pop()
    for (const { id, result, error, method } of messages.map(text => JSON.parse(text))) {
      if (method === "Inspector.targetCrashed") failAll("the tab crashed")
      if (error) waiting.get(id).reject(new Error(error.message))
      waiting.get(id)?.resolve(result)
      waiting.delete(id)
    }
  })
  return (method, params, sessionId) => new Promise((resolve, reject) => {
    waiting.set(++lastId, { resolve, reject })
    chromium.stdio[3].write(JSON.stringify({ id: lastId, method, params, sessionId }) + "\0")
  })
}

function tabOf(send, folder) {
  // Calls a function in the page.
  async function run(code, ...args) {
    const expression = `(${code})(...${JSON.stringify(args)})`
    const reply = await send("Runtime.evaluate", { expression, awaitPromise: true, returnByValue: true })
    if (reply.exceptionDetails) throw new Error(reply.exceptionDetails.exception.description)
    return reply.result.value
  }

  const drawn = () => run(() => new Promise(done => requestAnimationFrame(() => setTimeout(done))))
  const texts = selector => run(
    it => [...document.querySelectorAll(it)].map(element => element.innerText.replace(/\s+/g, " ")),
    selector,
  )
  const count = selector => run(it => document.querySelectorAll(it).length, selector)

  // Waits for a button whose text begins so, and clicks it.
  async function click(label) {
    const press = start => {
      const button = [...document.querySelectorAll("button:enabled")]
        .find(it => it.textContent.startsWith(start))
      button?.click()
      return button !== undefined
    }
    for (let tries = 0; !await run(press, label); tries++) {
      if (tries === 600) throw new Error(`there's no button for "${label}"`)
      await sleep(50)
    }
    await drawn()
  }

  // Gives "Open records" these texts as files, and opens them. Returns what's wrong with them.
  async function open(sheets) {
    const files = sheets.map((_, i) => join(folder, `${i}.csv`))
    await Promise.all(sheets.map((text, i) => writeFile(files[i], text)))
    await click("Open records")
    const { result } = await send("Runtime.evaluate", { expression: "document.querySelector('[type=file]')" })
    await send("DOM.setFileInputFiles", { files, objectId: result.objectId })
    await drawn()
    if ((await texts("[role=alert]")).length === 0) await click("Open these")
    return texts("[role=alert]")
  }

  // The bytes in the page's heap and its typed arrays, once the rest have been collected.
  async function memory() {
    await send("HeapProfiler.collectGarbage")
    const { usedSize, backingStorageSize } = await send("Runtime.getHeapUsage")
    return usedSize + backingStorageSize
  }

  // Returns an element's width and height, its viewBox, and its pixels as rows of [red, green, blue].
  async function picture(selector) {
    const { data } = await send("Page.captureScreenshot")
    return run(async (png, it) => {
      const bytes = Uint8Array.from(atob(png), letter => letter.charCodeAt(0))
      const element = document.querySelector(it)
      const box = element.getBoundingClientRect()
      const [left, top, width, height] = [box.x, box.y, box.width, box.height].map(Math.round)
      const pen = new OffscreenCanvas(width, height).getContext("2d")
      pen.drawImage(await createImageBitmap(new Blob([bytes])), -left, -top)
      const colors = pen.getImageData(0, 0, width, height).data
      const pixel = at => [...colors.subarray(at * 4, at * 4 + 3)]
      const row = y => Array.from({ length: width }, (_, x) => pixel(y * width + x))
      const view = element.getAttribute("viewBox").split(" ").map(Number)
      return { width, height, view, rows: Array.from({ length: height }, (_, y) => row(y)) }
    }, data, selector)
  }

  return { send, texts, count, click, open, memory, picture }
}

// Runs `use` on a tab that's 1440 pixels wide, and then stops all that was started.
export async function withTab(site, use) {
  const folder = await mkdtemp(join(tmpdir(), "climate-"))
  const server = await serve(site)
  const chromium = spawn(
    process.env.CHROME_PATH ?? "chromium",
    ["--headless", "--no-sandbox", "--remote-debugging-pipe", `--user-data-dir=${folder}/profile`],
    { stdio: ["ignore", "ignore", "ignore", "pipe", "pipe"] },
  )
  const [stopped, command] = [once(chromium, "exit"), connect(chromium)]
  try {
    const { targetId } = await command("Target.createTarget", { url: "about:blank" })
    const { sessionId } = await command("Target.attachToTarget", { targetId, flatten: true })
    const send = (method, params) => command(method, params, sessionId)
    await send("Inspector.enable")
    await send("Emulation.setDeviceMetricsOverride", { width: 1440, height: 1000, deviceScaleFactor: 1, mobile: false })
    await send("Page.navigate", { url: `http://127.0.0.1:${server.address().port}/` })
    return await use(tabOf(send, folder))
  } finally {
    command("Browser.close").catch(() => {})
    await stopped
    server.close()
    await rm(folder, { recursive: true, maxRetries: 5 })
  }
}
