#!/usr/bin/env node
// Records that are just past a limit are refused with a message. slow/full_size.mjs opens those that
// are just within it.
import assert from "node:assert/strict"
import { withTab } from "./lib/browser.mjs"
import { limits, range, readings, shelves } from "./lib/sheets.mjs"

const twoYears = readings(730, { Hall: hour => hour % 24 === 0 ? 50 : null })
const inRooms = count => shelves(range(count).map(i => ({ number: `N${i}`, room: `R${i}` })))

// Pads a file with a blank row.
const padded = (text, bytes) => `${text}\n`.padEnd(bytes)

await withTab(process.env.SITE, async tab => {
  async function expectRefusal(files, message) {
    assert.deepEqual(await tab.open(files), [message])
    await tab.click("Cancel")
    assert.deepEqual(await tab.texts(".source"), ["Made-up records"])
  }

  await expectRefusal(
    [twoYears, inRooms(5_000), limits],
    "Shelf histories, line 5001: there are more than 5,000 rooms. Open them in parts.",
  )
  await expectRefusal(
    [padded(twoYears, 125e6), padded(inRooms(1), 125e6 + 1 - limits.length), limits],
    "The files come to more than 250 MB. Open them in parts.",
  )
  await expectRefusal([padded(twoYears, 250e6 + 1)], "0.csv is more than 250 MB. Open it in parts.")
})
