#!/usr/bin/env node
// Goes Back and Forward by way of another site, so that each page has a process of its own.
import assert from "node:assert/strict"
import { waitUntil, withChromium } from "./support/chromium.mjs"

const seen = () => [document.querySelector(".date").innerText, sessionStorage.year, localStorage.year]

async function playUntil(tab, date) {
  await tab.click("Hurry")
  await waitUntil(`it was ${date}`, () => tab.run(date => {
    if (!document.querySelector(".date").innerText.includes(date)) return false
    document.querySelector("[aria-label=Pause]").click()
    return true
  }, date))
}

await withChromium([], async browser => {
  const tab = await browser.open("/")
  await tab.visit("data:text/html,Elsewhere")
  await tab.visit("/")
  for (const [date, step] of [["day 2", -1], ["day 3", 1]]) {
    await playUntil(tab, date)
    const before = await tab.run(seen)
    await tab.go(step)
    await tab.go(step)
    assert.deepEqual(await tab.run(seen), before)
  }
})
