#!/usr/bin/env node
// Looks at the pixels of the charts and the ribbons, where a reading's hour is too narrow to see.
import assert from "node:assert/strict"
import { withTab } from "./lib/browser.mjs"
import { limits, range, readings, shelves } from "./lib/sheets.mjs"

const isDamp = ([red, , blue]) => blue - red > 100
const isDry = ([red, green, blue]) => red - blue > 120 && green > blue
const isInk = color => Math.max(...color) < 100 || isDamp(color) || isDry(color)

// The pixels in the columns at an hour, to within one, from the top down.
function columnsAt({ width, view: [from, , hours], rows }, hour) {
  const x = Math.floor((hour + 0.5 - from) / hours * width)
  return rows.map(row => row.slice(Math.max(x - 1, 0), x + 2))
}

// The pixels at an hour and a humidity, to within one.
function pixelsAt(chart, hour, percent) {
  const [, top, , tenths] = chart.view
  const y = Math.floor((-percent * 10 - top) / tenths * chart.height)
  return columnsAt(chart, hour).slice(Math.max(y - 1, 0), y + 2).flat()
}

const ribbonInRow = row => `.inspection tr[aria-rowindex='${row + 1}'] .ribbon`

const maskAndDrum = shelves([
  { number: "M1", name: "Mask", room: "Cellar" },
  { number: "D1", name: "Drum", room: "Hall" },
])

// The owner's case: a year of daily readings, with a fortnight at 90% from 31 August.
async function floodIsPlain(tab) {
  const flood = range(14).map(day => (182 + day) * 24)
  const daily = hour => hour % 24 === 0 ? 50 : null
  const rooms = { Hall: daily, Cellar: hour => flood.includes(hour) ? 90 : daily(hour) }
  assert.deepEqual(await tab.open([readings(365, rooms), maskAndDrum, limits]), [])
  assert.deepEqual(await tab.texts(".figures dt + dd"), ["351 h", "14 h", "8,395 h", "2", "9,139"])

  const daysAt = async (selector, percent) => {
    const chart = await tab.picture(selector)
    return flood.filter(hour => pixelsAt(chart, hour, percent).some(isInk)).length
  }
  assert.equal(await daysAt("#room-1 .trace", 90), 14, "the Cellar's chart has the flood")
  assert.equal(await daysAt(".felt .trace", 90), 14, "the mask's chart has the flood")
  assert.equal(await daysAt("#room-0 .trace", 90), 0, "the Hall's chart has no flood")
  assert.equal(await daysAt("#room-0 .trace", 50), 14, "the Hall's chart has its own readings")

  const [mask, drum] = [await tab.picture(ribbonInRow(1)), await tab.picture(ribbonInRow(2))]
  assert(flood.every(hour => columnsAt(mask, hour).flat().some(isDamp)), "the mask's ribbon is damp")
  assert(!drum.rows.flat().some(isDamp), "the drum's ribbon isn't damp")
}

await withTab(process.env.SITE, floodIsPlain)
