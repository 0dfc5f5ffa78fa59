#!/usr/bin/env node
// Saves in several tabs at once, in the built site. A page test's tabs share one thread and one
// storage, so only a real browser has a tab that's too busy to hear of another's save.
import assert from "node:assert/strict"
import { openTab, quit, sleep } from "./chromium.mjs"

// Sets the clock to March 1, 2027, and notes all the text that's ever drawn, however briefly.
function setUp() {
  const [now, ahead] = [Date.now, new Date(2027, 2, 1, 12) - Date.now()]
  Date.now = () => now() + ahead
  window.drawn = ""
  new MutationObserver(changes => {
    const nodes = changes.flatMap(it => (it.type === "childList" ? [...it.addedNodes] : [it.target]))
    for (const node of nodes) window.drawn += node.textContent
  }).observe(document, { childList: true, characterData: true, subtree: true })
}

const everShowed = (tab, text) => tab.run(it => window.drawn.includes(it), text)
const tabs = [await openTab(setUp), await openTab(setUp), await openTab(setUp)]
const [first, second] = tabs

const parcels = Array.from({ length: 5000 }, (_, i) => {
  const day = new Date(Date.UTC(2027, 0, 1 + (i % 59))).toISOString().slice(0, 10)
  return `\n${day},Home ${i % 400},parcel,Mill`
})

async function fillInGrant(tab, name, promised) {
  await tab.visit("/grants")
  await tab.click("Add a grant")
  await tab.see("Funder or grant")
  await tab.type("dialog input", name)
  await tab.type("dialog label:nth-child(1) > input[type=date]", "2027-01-01")
  await tab.type("dialog label:nth-child(2) > input[type=date]", "2027-12-31")
  await tab.type("[aria-label='Food parcels promised']", promised)
}

async function showFile(tab, rows) {
  await tab.visit("/log/bring-in")
  await tab.see("Choose a spreadsheet")
  await tab.choose(`Day,Household,Help,Area${rows.join("")}`)
  await tab.see("Yes, bring it in")
}

async function fillInHelp(tab, nickname) {
  await tab.see("Who did you help?")
  await tab.type("#household", nickname)
  await tab.type(".log-form .fields [role=combobox]", "Mill")
}

async function erase() {
  await first.visit("/backup")
  await first.click("Erase this log")
  await first.click("Erase it")
  await first.see("Add my first grant")
}

// Parish promises nothing, and has all the parcels.
async function startOver(count = 5000) {
  await erase()
  await fillInGrant(first, "Parish", "")
  await first.click("Save grant")
  await first.see("Saved Parish.")
  await showFile(first, parcels.slice(0, count))
  await first.click("Yes, bring it in")
  await first.see("Brought in")
}

async function contentsAfterReload(tab) {
  await tab.visit("/backup")
  await tab.see("The log has")
  return tab.run(() => document.querySelector(".contents").innerText)
}

async function askToLock(tab) {
  await tab.visit("/reports/1/next")
  await tab.click("Mark as sent")
  await tab.see("Lock the report")
}

const setStorageFull = (tab, isFull) => tab.run(refuses => {
  window.setItem ??= Storage.prototype.setItem
  const refuse = () => { throw new DOMException("It's full.", "QuotaExceededError") }
  Storage.prototype.setItem = refuses ? refuse : window.setItem
}, isFull)

async function whileCountyIsSaved(step) {
  await fillInGrant(first, "County", "5000")
  await Promise.all([first.click("Save grant"), sleep(500).then(step)])
  await first.see("Saved County.")
}

// Every tab logs as fast as it can, and is deaf for a while before some of its saves.
async function logInEveryTab(logged, rounds) {
  await startOver(logged)
  for (const tab of tabs) await tab.visit("/")
  await Promise.all(tabs.map(async (tab, number) => {
    for (let round = 0; round < rounds; round++) {
      await fillInHelp(tab, `Tab ${number} flat ${round}`)
      await tab.run(ms => {
        for (const start = performance.now(); performance.now() < start + ms; );
        document.querySelector(".log-form > button").click()
      }, ((round + number) % 4) * 20)
      await tab.see(`Logged a food parcel for Tab ${number} flat ${round},`)
    }
  }))

  const entries = (logged + rounds * tabs.length).toLocaleString("en-US")
  assert.equal(await contentsAfterReload(first), `The log has 1 grant, ${entries} entries, and 0 sent reports.`)
  for (const tab of tabs) await tab.visit("/backup")
}

const tests = {
  "every save that's announced stands, when saves are quick": () => logInEveryTab(1, 40),
  "every save that's announced stands, when saves are slow": () => logInEveryTab(5000, 4),

  async "a report that's locked during a slow save stands, or is never shown as sent"() {
    await startOver()
    await askToLock(second)
    await whileCountyIsSaved(() => second.click("Lock the report"))
    await second.see("Ready for the funder", "look them over again", "There's no such report")
    const sent = (await everShowed(second, "Ready for the funder")) ? "1 sent report" : "0 sent reports"
    assert.equal(await contentsAfterReload(second), `The log has 2 grants, 5,000 entries, and ${sent}.`)
  },

  async "help that's logged during a slow save is kept, and so is what's typed while it waits"() {
    await startOver()
    await second.visit("/")
    await fillInHelp(second, "Zed")
    await whileCountyIsSaved(async () => {
      await second.click("Log it")
      await sleep(100)
      await second.type("#household", "Next door")
    })
    await second.see("Logged a food parcel for Zed")
    assert.equal(await second.run(() => document.querySelector("#household").value), "Next door")
    assert.equal(await contentsAfterReload(second), "The log has 2 grants, 5,001 entries, and 0 sent reports.")
  },

  async "a backup that's restored during a slow save doesn't take its place unseen"() {
    await startOver()
    await second.visit("/backup")
    await second.see("Choose a backup")
    await second.choose(JSON.stringify({ book: { grants: [], nicknames: [], entries: [], next_id: 1 } }))
    await second.see("Replace this log?")
    await whileCountyIsSaved(() => second.click("Replace it"))
    const isRestored = (await second.see("Restored 0", "another tab has just changed")) === "Restored 0"

    // On a quick machine, County may be saved and shown before the yes.
    if (isRestored) assert.ok(await everShowed(second, "This log has 2 grants"))
    const kept = isRestored ? "0 grants, 0 entries" : "2 grants, 5,000 entries"
    assert.equal(await contentsAfterReload(second), `The log has ${kept}, and 0 sent reports.`)
  },

  async "a browser with no locks still saves, and says to keep to one tab"() {
    await startOver(1)
    assert.equal(await first.shows("just one tab"), false)
    const tab = await openTab(() => delete Navigator.prototype.locks)
    await fillInGrant(tab, "County", "")
    await tab.click("Save grant")
    await tab.see("Saved County.")
    assert.equal(await tab.shows("just one tab"), true)
    await tab.close()
  },

  async "a lock never says, even for a moment, that a try failed unless it did"() {
    for (const failures of [0, 1, 2]) {
      await startOver(failures === 0 ? 5000 : 1)
      await askToLock(first)
      const notices = ["isn't saved", "That try failed too"]
      for (let tried = 0; tried <= failures; tried++) {
        await setStorageFull(first, tried < failures)
        await first.click(tried === 0 ? "Lock the report" : "Try saving again")
        await first.see(tried < failures ? notices[tried] : "Ready for the funder")
      }
      for (const [at, notice] of notices.entries()) {
        assert.equal(await everShowed(first, notice), at < failures, `"${notice}" after ${failures} failures`)
      }
    }
  },
}

try {
  for (const [title, test] of Object.entries(tests)) {
    await test().then(
      () => console.log(`passed: ${title}`),
      error => {
        console.log(`FAILED: ${title}\n${error.message}`)
        process.exitCode = 1
      },
    )
  }
} finally {
  quit()
}
