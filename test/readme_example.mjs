#!/usr/bin/env node
// Follows README.md's example, with the files and the ranking that it shows.
import assert from "node:assert/strict"
import { readFile } from "node:fs/promises"
import { withTab } from "./lib/browser.mjs"

const readme = await readFile(new URL("../README.md", import.meta.url), "utf8")
const example = readme.split("\n## ").find(section => section.startsWith("An example"))
const files = [...example.matchAll(/```csv\n(.*?)```/gs)].map(match => match[1])
const rows = example.match(/^\| \d.*/gm).map(row => row.slice(2, -2).replaceAll(" | ", " "))

await withTab(process.env.SITE, async tab => {
  const ranking = async () => (await tab.texts(".ranking tr:has(.ribbon)")).map(row => row.trim())
  assert.deepEqual(await tab.open(files), [])
  assert.deepEqual(await ranking(), rows)
  await tab.click("Mark inspected")
  assert.equal((await ranking()).at(-1), "3 Mask M1 Inspected 2 Mar 2026 2 h 21 h 1 12")
})
