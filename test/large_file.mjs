#!/usr/bin/env node
// Times a large spreadsheet and a large move in the built site. A page test's clock can't do that.
import { openTab, quit } from "./chromium.mjs"

const limitMs = 10_000
const { see, visit, click, choose, type } = await openTab()

async function time(what, step, outcome) {
  const start = Date.now()
  await step()
  await see(outcome)
  const taken = Date.now() - start
  console.log(`${what}: ${taken} ms`)
  if (taken > limitMs) process.exitCode = 1
}

async function show(what, file, outcome) {
  await click("Log")
  await click("Bring in a spreadsheet")
  await see("Choose a spreadsheet")
  await time(what, () => choose(file), outcome)
}

const day = ago => new Date(Date.now() - ago * 86_400_000).toISOString().slice(0, 10)
const grant = (name, areas, parcels) => ({
  terms: { name, start: day(200), end: day(-200), areas, targets: { parcels, households: 300 } },
})
const grants = [[1, grant("Parish", ["Quay"], 1000)], [2, grant("County", [], 5200)]]

// Every other row is in Quay, and with a funder, each of those has been reported.
function spreadsheet(funder) {
  const rows = Array.from({ length: 5000 }, (_, n) => {
    const place = n % 2 ? "Mill," : `Quay,${funder}`
    return `${day(2 + (n % 181))},Home ${n % 400},${n % 3 ? "parcel" : "visit"},${place}`
  })
  return ["Day,Household,Help,Area,Reported to", ...rows].join("\n")
}

try {
  await visit("/backup")
  await see("Choose a backup")
  await choose(JSON.stringify({ book: { grants, nicknames: [], entries: [], next_id: 3 } }))
  await see("Restored 2 grants")

  await show("Showing 5,000 new rows", spreadsheet(""), "5,000 are new")
  await time("Bringing them in", () => click("Yes, bring it in"), "Open an entry to see why")
  await see("Brought in 5,000 new entries")

  await show("Showing them as reported", spreadsheet("Parish"), "2,500 rows will be locked")
  await type("input[type=date]", day(2))
  await see("The log counts 200 households")
  await click("Yes, bring it in")
  await time("Locking them", () => click("Bring it in and lock it"), "Open an entry to see why")
  await see("locked 2,500 entries to Parish")

  await show("Showing them again", spreadsheet("Parish"), "There's nothing to bring in")

  const rows = Array.from({ length: 5000 }, (_, n) => `\n${day(2 + (n % 181))},Ann,parcel,Quay`)
  await show("Showing one household's 5,000", `Day,Household,Help,Area${rows.join("")}`, "5,000 are new")
  await click("Yes, bring it in")
  await see("Open an entry to see why")
  await click("Households")
  await see("A household is new to a grant")
  await click("Ann")
  await click("They've moved…")
  await see("First day there")
  await type("dialog [role=combobox]", "Mill")
  await type("dialog input[type=date]", day(200))
  await time("Counting its move", () => click("See what changes"), "5,000 entries will change")
  await time("Moving it", () => click("Yes, they moved"), "Changed the area of 5,000 entries")
} finally {
  quit()
}
