#!/usr/bin/env node
// Opens the largest collections twice in a row in one tab, and prints README.md's figures for time
// and memory. Run it after `stet build`. Give it words to run only the collections that have them.
import assert from "node:assert/strict"
import { setTimeout as sleep } from "node:timers/promises"
import { withTab } from "../test/lib/browser.mjs"
import { limits, range, readings, shelves } from "../test/lib/sheets.mjs"

const site = process.env.SITE ?? "site/tmp/site"

function collection(level, room = () => "Hall") {
  const stays = range(10_000).map(i => ({ number: `N${i}`, room: room(i) }))
  return [readings(730, { Hall: level }), shelves(stays), limits]
}

// 5,000 rooms, with a reading and a swing every 11 hours, come to 245 MB.
function mostRooms() {
  const level = hour => hour % 11 !== 0 ? null : hour % 2 === 0 ? 46 : 58
  const rooms = Object.fromEntries(range(5_000).map(i => [`R${i}`, level]))
  const stays = range(10_000).map(i => ({ number: `N${i}`, room: `R${i % 5_000}` }))
  return [readings(730, rooms), shelves(stays), limits]
}

// Each has its files, and the first object's hours within, outside and unknown, swings and points.
const collections = {
  "hourly readings": [() => collection(() => 50), ["17,520 h", "0 h", "0 h", "0", "0"]],
  "daily readings": [
    () => collection(hour => hour % 24 === 0 ? 50 : null),
    ["730 h", "0 h", "16,790 h", "0", "16,790"],
  ],
  "half with no sensor": [
    () => collection(() => 50, i => i % 2 === 0 ? "Hall" : "Loft"),
    ["0 h", "0 h", "17,520 h", "0", "17,520"],
  ],
  "two swings a day": [
    () => collection(hour => hour % 24 < 12 ? 46 : 58),
    ["17,520 h", "0 h", "0 h", "1459", "70,032"],
  ],
  "a swing every hour": [
    () => collection(hour => hour % 2 === 0 ? 46 : 58),
    ["17,520 h", "0 h", "0 h", "17519", "840,912"],
  ],
  "every second hour": [
    () => collection(hour => hour % 2 === 0 ? 50 : null),
    ["8,760 h", "0 h", "8,760 h", "0", "8,760"],
  ],
  "damp, safe and dry in turn": [
    () => collection(hour => hour % 2 === 0 ? [65, 50, 40][hour / 2 % 3] : null),
    ["2,920 h", "5,840 h", "8,760 h", "5839", "861,256"],
  ],
  "the most rooms and readings": [mostRooms, ["1,593 h", "0 h", "15,927 h", "1592", "92,343"]],
}

// The browser's Find can have the ranking draw every row, with its ribbon. Returns how many it drew.
async function find(tab) {
  const key = { key: "f", code: "KeyF", windowsVirtualKeyCode: 70 }
  await tab.send("Input.dispatchKeyEvent", { type: "keyDown", modifiers: 2, ...key })
  await sleep(3000)
  return tab.count(".ranking .ribbon")
}

const gigabytes = async tab => `${(await tab.memory() / 1e9).toFixed(2)} GB`

async function timed(step) {
  const start = performance.now()
  await step()
  return `${((performance.now() - start) / 1000).toFixed(1)} s`
}

const wanted = process.argv.slice(2).join(" ")
for (const [title, [write, figures]] of Object.entries(collections)) {
  if (!title.includes(wanted)) continue
  const sheets = write()
  await withTab(site, async tab => {
    // The second files have one more material, so that they can't pass for the first.
    for (const files of [sheets, sheets.with(2, `${sheets[2]}\nIron,20,40,15`)]) {
      const opening = await timed(async () => assert.deepEqual(await tab.open(files), []))
      assert.deepEqual(await tab.texts(".figures dt + dd"), figures)
      assert.equal((await tab.texts(".materials [aria-pressed]")).length, files[2].split("\n").length - 1)
      console.log(`${title}: opened in ${opening}, and takes ${await gigabytes(tab)}`)
    }
    console.log(`${title}: marked in ${await timed(() => tab.click("Mark inspected"))}`)
    console.log(`${title}: drew ${await find(tab)} rows for Find, and takes ${await gigabytes(tab)}`)
  })
}
