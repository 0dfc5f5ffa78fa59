#!/usr/bin/env node
// Times a large spreadsheet and a large move in the built site. A page test's clock can't do that.
import { spawn } from "node:child_process"
import { existsSync, mkdtempSync, readFileSync, rmSync, writeFileSync } from "node:fs"
import { createServer } from "node:http"
import { tmpdir } from "node:os"
import { extname, join } from "node:path"

const limitMs = 10_000
const { SITE, SKIP_FILE } = process.env
const types = { ".js": "text/javascript", ".css": "text/css", ".svg": "image/svg+xml" }
const server = createServer((request, response) => {
  const path = new URL(request.url, "http://localhost").pathname
  const file = extname(path) && existsSync(join(SITE, path)) ? path : "index.html"
  response.setHeader("content-type", types[extname(file)] ?? "text/html")
  response.end(readFileSync(join(SITE, file)))
}).listen(0, "127.0.0.1")

// It opens only this site, and Chromium has no sandbox for root.
const profile = mkdtempSync(join(tmpdir(), "help-log-"))
const flags = ["--headless", "--remote-debugging-pipe", `--user-data-dir=${profile}`]
if (process.getuid() === 0) flags.push("--no-sandbox")
const chromium = spawn(process.env.CHROME_PATH ?? "chromium", flags, {
  stdio: ["ignore", "ignore", "ignore", "pipe", "pipe"],
})
chromium.on("error", () => {
  writeFileSync(SKIP_FILE, "Chromium couldn't be started.")
  process.exit(0)
})
const watchdog = setTimeout(() => chromium.kill(), 120_000)
chromium.on("exit", () => {
  clearTimeout(watchdog)
  server.close()
  rmSync(profile, { recursive: true, force: true, maxRetries: 10 })
})

const waiting = []
let unread = ""
chromium.stdio[4].setEncoding("utf8").on("data", text => {
  const messages = (unread + text).split("\0")
  unread = messages.pop()
  for (const message of messages.map(it => JSON.parse(it))) waiting[message.id]?.(message)
})

async function call(method, params, sessionId) {
  const reply = await new Promise(resolve => {
    const id = waiting.push(resolve) - 1
    chromium.stdio[3].write(JSON.stringify({ id, method, params, sessionId }) + "\0")
  })
  const failure = reply.error ?? reply.result.exceptionDetails
  if (failure) throw new Error(JSON.stringify(failure))
  return reply.result
}

const { targetId } = await call("Target.createTarget", { url: "about:blank" })
const { sessionId } = await call("Target.attachToTarget", { targetId, flatten: true })

// Runs a function in the page.
async function run(code, ...values) {
  const expression = `(${code})(...${JSON.stringify(values)})`
  return (await call("Runtime.evaluate", { expression }, sessionId)).result.value
}

async function see(text) {
  const deadline = Date.now() + 60_000
  while (!(await run(it => document.body?.innerText.includes(it), text))) {
    if (Date.now() > deadline) throw new Error(`The page never showed "${text}".`)
    await new Promise(resolve => setTimeout(resolve, 20))
  }
}

async function click(label) {
  await see(label)
  await run(text => {
    const controls = [...document.querySelectorAll("a, button")]
    controls.find(it => it.innerText.trim() === text).click()
  }, label)
}

const choose = content => run(text => {
  const [input, transfer] = [document.querySelector("input[type=file]"), new DataTransfer()]
  transfer.items.add(new File([text], "file"))
  input.files = transfer.files
  input.dispatchEvent(new Event("change", { bubbles: true }))
}, content)

const type = (selector, typed) => run((field, text) => {
  const input = document.querySelector(field)
  input.value = text
  input.dispatchEvent(new Event("input", { bubbles: true }))
}, selector, typed)

async function time(what, step, outcome) {
  const start = Date.now()
  await step()
  await see(outcome)
  const taken = Date.now() - start
  console.log(`${what}: ${taken} ms`)
  if (taken > limitMs) process.exitCode = 1
}

async function show(what, file, outcome) {
  await click("Log")
  await click("Bring in a spreadsheet")
  await see("Choose a spreadsheet")
  await time(what, () => choose(file), outcome)
}

const day = ago => new Date(Date.now() - ago * 86_400_000).toISOString().slice(0, 10)
const grant = (name, areas, parcels) => ({
  terms: { name, start: day(200), end: day(-200), areas, targets: { parcels, households: 300 } },
})
const grants = [[1, grant("Parish", ["Quay"], 1000)], [2, grant("County", [], 5200)]]

// Every other row is in Quay, and with a funder, each of those has been reported.
function spreadsheet(funder) {
  const rows = Array.from({ length: 5000 }, (_, n) => {
    const place = n % 2 ? "Mill," : `Quay,${funder}`
    return `${day(2 + (n % 181))},Home ${n % 400},${n % 3 ? "parcel" : "visit"},${place}`
  })
  return ["Day,Household,Help,Area,Reported to", ...rows].join("\n")
}

try {
  await call("Page.navigate", { url: `http://127.0.0.1:${server.address().port}/backup` }, sessionId)
  await see("Choose a backup")
  await choose(JSON.stringify({ book: { grants, nicknames: [], entries: [], next_id: 3 } }))
  await see("Restored 2 grants")

  await show("Showing 5,000 new rows", spreadsheet(""), "5,000 are new")
  await time("Bringing them in", () => click("Yes, bring it in"), "Open an entry to see why")
  await see("Brought in 5,000 new entries")

  await show("Showing them as reported", spreadsheet("Parish"), "2,500 rows will be locked")
  await type("input[type=date]", day(2))
  await see("The log counts 200 households")
  await click("Yes, bring it in")
  await time("Locking them", () => click("Bring it in and lock it"), "Open an entry to see why")
  await see("locked 2,500 entries to Parish")

  await show("Showing them again", spreadsheet("Parish"), "There's nothing to bring in")

  const rows = Array.from({ length: 5000 }, (_, n) => `\n${day(2 + (n % 181))},Ann,parcel,Quay`)
  await show("Showing one household's 5,000", `Day,Household,Help,Area${rows.join("")}`, "5,000 are new")
  await click("Yes, bring it in")
  await see("Open an entry to see why")
  await click("Households")
  await see("A household is new to a grant")
  await click("Ann")
  await click("They've moved…")
  await see("First day there")
  await type("dialog [role=combobox]", "Mill")
  await type("dialog input[type=date]", day(200))
  await time("Counting its move", () => click("See what changes"), "5,000 entries will change")
  await time("Moving it", () => click("Yes, they moved"), "Changed the area of 5,000 entries")
} finally {
  chromium.kill()
}
