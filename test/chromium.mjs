// Serves the built site, and drives it in Chromium for the scripts in this folder.
import { spawn } from "node:child_process"
import { existsSync, mkdtempSync, readFileSync, rmSync, writeFileSync } from "node:fs"
import { createServer } from "node:http"
import { tmpdir } from "node:os"
import { extname, join } from "node:path"

const { SITE, SKIP_FILE } = process.env
const types = { ".js": "text/javascript", ".css": "text/css", ".svg": "image/svg+xml" }
const server = createServer((request, response) => {
  const path = new URL(request.url, "http://localhost").pathname
  const file = extname(path) && existsSync(join(SITE, path)) ? path : "index.html"
  response.setHeader("content-type", types[extname(file)] ?? "text/html")
  response.end(readFileSync(join(SITE, file)))
}).listen(0, "127.0.0.1")

// It opens only this site, and Chromium has no sandbox for root.
const profile = mkdtempSync(join(tmpdir(), "help-log-"))
const flags = ["--headless", "--remote-debugging-pipe", `--user-data-dir=${profile}`]
if (process.getuid() === 0) flags.push("--no-sandbox")
const chromium = spawn(process.env.CHROME_PATH ?? "chromium", flags, {
  stdio: ["ignore", "ignore", "ignore", "pipe", "pipe"],
})
chromium.on("error", () => {
  writeFileSync(SKIP_FILE, "Chromium couldn't be started.")
  process.exit(0)
})
const watchdog = setTimeout(() => chromium.kill(), 300_000)
chromium.on("exit", async () => {
  clearTimeout(watchdog)
  server.close()

  // Chromium's helpers outlive it by a moment, and may still be adding files.
  for (let triesLeft = 50; ; triesLeft--) {
    try {
      return rmSync(profile, { recursive: true, force: true })
    } catch (error) {
      if (error.code !== "ENOTEMPTY" || triesLeft === 0) throw error
      await sleep(100)
    }
  }
})

const waiting = []
let unread = ""
chromium.stdio[4].setEncoding("utf8").on("data", text => {
  const messages = (unread + text).split("\0")
  unread = messages.pop()
  for (const message of messages.map(it => JSON.parse(it))) waiting[message.id]?.(message)
})

async function call(method, params, sessionId) {
  const reply = await new Promise(resolve => {
    const id = waiting.push(resolve) - 1
    chromium.stdio[3].write(JSON.stringify({ id, method, params, sessionId }) + "\0")
  })
  const failure = reply.error ?? reply.result.exceptionDetails
  if (failure) throw new Error(JSON.stringify(failure))
  return reply.result
}

export const quit = () => chromium.kill()
export const sleep = ms => new Promise(resolve => setTimeout(resolve, ms))

// `setUp` runs in the tab before each load of the page.
export async function openTab(setUp = () => {}) {
  const { targetId } = await call("Target.createTarget", { url: "about:blank", newWindow: true })
  const { sessionId } = await call("Target.attachToTarget", { targetId, flatten: true })
  await call("Page.enable", {}, sessionId)
  await call("Page.addScriptToEvaluateOnNewDocument", { source: `(${setUp})()` }, sessionId)

  // Runs a function in the page.
  async function run(code, ...values) {
    const expression = `(${code})(...${JSON.stringify(values)})`
    return (await call("Runtime.evaluate", { expression, returnByValue: true }, sessionId)).result.value
  }

  const shows = text => run(it => document.body?.innerText.includes(it), text)

  // Waits for any of the texts, and returns the one that showed.
  async function see(...texts) {
    const deadline = Date.now() + 60_000
    while (Date.now() < deadline) {
      for (const text of texts) if (await shows(text)) return text
      await sleep(20)
    }
    throw new Error(`The page never showed "${texts.join('" or "')}".`)
  }

  async function visit(path) {
    await run(() => document.body?.replaceChildren())
    await call("Page.navigate", { url: `http://127.0.0.1:${server.address().port}${path}` }, sessionId)
    await see("Help Log")
  }

  async function click(label) {
    await see(label)
    await run(text => {
      const controls = [...document.querySelectorAll("a, button")]
      controls.find(it => it.innerText.trim() === text).click()
    }, label)
  }

  const choose = content => run(text => {
    const [input, transfer] = [document.querySelector("input[type=file]"), new DataTransfer()]
    transfer.items.add(new File([text], "file"))
    input.files = transfer.files
    input.dispatchEvent(new Event("change", { bubbles: true }))
  }, content)

  const type = (selector, typed) => run((field, text) => {
    const input = document.querySelector(field)
    input.value = text
    input.dispatchEvent(new Event("input", { bubbles: true }))
  }, selector, typed)

  const close = () => call("Target.closeTarget", { targetId })
  return { run, shows, see, visit, click, choose, type, close }
}
