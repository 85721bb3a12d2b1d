#!/usr/bin/env node
// Looks at the pixels of the charts and the ribbons, where a reading's hour is too narrow to see.
import assert from "node:assert/strict"
import { withTab } from "./lib/browser.mjs"
import { limits, range, readings, shelves } from "./lib/sheets.mjs"

const isDamp = ([red, , blue]) => blue - red > 100
const isDry = ([red, green, blue]) => red - blue > 120 && green > blue
const isInk = color => Math.max(...color) < 100 || isDamp(color) || isDry(color)
const isSafe = ([red, green, blue]) => green - red > 20 && green - blue > 15
const isPaper = color => Math.min(...color) > 225
const isGray = color => Math.max(...color) < 225 && Math.max(...color) - Math.min(...color) < 30

// The pixels in the columns at an hour, to within one, from the top down.
function columnsAt({ width, view: [from, , hours], rows }, hour) {
  const x = Math.floor((hour + 0.5 - from) / hours * width)
  return rows.map(row => row.slice(Math.max(x - 1, 0), x + 2))
}

// The pixels at an hour and a humidity, to within one.
function pixelsAt(chart, hour, percent) {
  const [, top, , tenths] = chart.view
  const y = Math.floor((-percent * 10 - top) / tenths * chart.height)
  return columnsAt(chart, hour).slice(Math.max(y - 1, 0), y + 2).flat()
}

const ribbonInRow = row => `.ranking tr[aria-rowindex='${row + 1}'] .ribbon`

const maskAndDrum = shelves([
  { number: "M1", name: "Mask", room: "Cellar" },
  { number: "D1", name: "Drum", room: "Hall" },
])

// The owner's case: a year of daily readings, with a fortnight at 90% from 31 August.
async function floodIsPlain(tab) {
  const flood = range(14).map(day => (182 + day) * 24)
  const daily = hour => hour % 24 === 0 ? 50 : null
  const rooms = { Hall: daily, Cellar: hour => flood.includes(hour) ? 90 : daily(hour) }
  assert.deepEqual(await tab.open([readings(365, rooms), maskAndDrum, limits]), [])
  assert.deepEqual(await tab.texts(".figures dt + dd"), ["351 h", "14 h", "8,395 h", "2", "9,139"])

  const daysAt = async (selector, percent) => {
    const chart = await tab.picture(selector)
    return flood.filter(hour => pixelsAt(chart, hour, percent).some(isInk)).length
  }
  assert.equal(await daysAt("#room-1 .trace", 90), 14, "the Cellar's chart has the flood")
  assert.equal(await daysAt(".felt .trace", 90), 14, "the mask's chart has the flood")
  assert.equal(await daysAt("#room-0 .trace", 90), 0, "the Hall's chart has no flood")
  assert.equal(await daysAt("#room-0 .trace", 50), 14, "the Hall's chart has its own readings")

  const [mask, drum] = [await tab.picture(ribbonInRow(1)), await tab.picture(ribbonInRow(2))]
  assert(flood.every(hour => columnsAt(mask, hour).flat().some(isDamp)), "the mask's ribbon is damp")
  assert(!drum.rows.flat().some(isDamp), "the drum's ribbon isn't damp")
}

// Returns the hours and humidities of readings that are about `apart` hours apart, in a damp, a safe
// and a dry spell. Those of the first and last days set the records' length.
function drawReadings(days, apart) {
  let seed = days * apart
  const below = limit => (seed = seed * 48271 % 2147483647) % limit
  const [last, spells] = [days * 24 - 12, [90, 52, 30, 52]]
  const levels = new Map([[last, 52]])
  for (let hour = 12; hour < last - 1; hour += 2 + below(2 * apart - 3)) {
    levels.set(hour, spells[Math.floor(hour / last * 11) % spells.length])
  }
  return levels.set(Math.floor(last * 0.4), 90).set(Math.floor(last * 0.6), 30)
}

// Each reading has to show at its height, and the time between them has to look unknown.
async function readingsShow(tab, days, apart) {
  const levels = drawReadings(days, apart)
  const rooms = { Cellar: hour => levels.get(hour) ?? null }
  const mask = shelves([{ number: "M1", room: "Cellar" }])
  assert.deepEqual(await tab.open([readings(days, rooms), mask, limits]), [])
  const check = (holds, what) => assert(holds, `${days} days, ${apart} hours apart: ${what}`)

  const charts = [await tab.picture("#room-0 .trace"), await tab.picture(".felt .trace")]
  await tab.click("Wood")
  charts.push(await tab.picture("#room-0 .trace"))
  for (const [i, chart] of charts.entries()) {
    for (const [hour, percent] of levels) {
      check(pixelsAt(chart, hour, percent).some(isInk), `chart ${i} lacks ${percent}% at hour ${hour}`)
    }

    // Nothing is drawn above 90% but the hatching.
    for (const tenth of range(10)) {
      const row = chart.rows[3].slice(chart.width * tenth / 10, chart.width * (tenth + 1) / 10)
      check(row.some(isGray) && row.some(isPaper), `chart ${i} isn't hatched in tenth ${tenth}`)
    }
  }

  for (const ribbon of [await tab.picture(ribbonInRow(1)), await tab.picture(".record .ribbon")]) {
    for (const [hour, percent] of levels) {
      const isShown = columnsAt(ribbon, hour).flat().some(percent > 60 ? isDamp : isDry)
      check(percent === 52 || isShown, `a ribbon lacks ${percent}% at hour ${hour}`)
    }

    // A stretch of mostly silent hours is never filled in from top to bottom.
    for (const tenth of range(10)) {
      const pixels = ribbon.rows.flatMap(row => row.slice(ribbon.width * tenth / 10, ribbon.width * (tenth + 1) / 10))
      check(pixels.some(isGray) && pixels.some(isPaper), `a ribbon isn't hatched in tenth ${tenth}`)
      check(pixels.filter(isSafe).length < pixels.length / 2, `a ribbon looks safe in tenth ${tenth}`)
    }
  }
}

await withTab(process.env.SITE, async tab => {
  for (const days of [730, 112, 14]) {
    for (const apart of [24, 6, 24 * 7, 24 * 300]) await readingsShow(tab, days, apart)
  }
  await floodIsPlain(tab)
})
