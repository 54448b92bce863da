#!/usr/bin/env node
// Crashes Chromium's graphics, as a driver might, and watches the picture come back.
import assert from "node:assert/strict"
import { waitUntil, withChromium } from "./support/chromium.mjs"

// Only a canvas that's on the GPU is lost, so this gives Chromium one that's drawn in software.
const gpu = [
  "--use-gl=angle",
  "--use-angle=swiftshader",
  "--ignore-gpu-blocklist",
  "--enable-gpu-rasterization",
  "--enable-unsafe-swiftshader",
]

function spy() {
  window.restorations = 0
  window.date = () => document.querySelector(".date").innerText
  document.addEventListener("contextlost", () => window.dateAtLoss = date(), true)
  document.addEventListener("contextrestored", () => {
    restorations += 1
    window.dateAtReturn = date()
  }, true)

  // This reads a copy, since a canvas that's read is soon taken off the GPU.
  window.look = async canvas => {
    const copy = new OffscreenCanvas(100, 60).getContext("2d", { willReadFrequently: true })
    const picture = await createImageBitmap(canvas).catch(() => null)
    if (picture) copy.drawImage(picture, 0, 0, 100, 60)
    return [...copy.getImageData(0, 0, 100, 60).data]
  }
}

const lookAtAll = () => Promise.all([...document.querySelectorAll("canvas")].map(look))
const opacity = pixels => pixels.reduce((sum, level, i) => i % 4 === 3 ? sum + level : sum, 0)
const isPainted = pixels => opacity(pixels) > 100_000
const isLike = (a, b) => a.filter((level, i) => Math.abs(level - b[i]) > 8).length < a.length / 500

async function crash(browser, tab) {
  const before = await tab.run(() => restorations)
  await browser.send("Browser.crashGpuProcess")
  await waitUntil("the canvas was restored", async () => await tab.run(() => restorations) > before)
}

async function expectAllToReturn(browser, tab) {
  await waitUntil("it was painted", async () => (await tab.run(lookAtAll)).every(isPainted))
  const before = await tab.run(lookAtAll)
  await crash(browser, tab)
  await waitUntil("the picture came back as it was", async () => {
    return (await tab.run(lookAtAll)).every((pixels, i) => isLike(pixels, before[i]))
  })
}

// Chromium gives up on its GPU at the third crash.
await withChromium(gpu, async browser => {
  const tab = await browser.open("/?year=77-800", spy)
  await expectAllToReturn(browser, tab)
  await tab.click("Hugo")
  await expectAllToReturn(browser, tab)
})

await withChromium(gpu, async browser => {
  const tab = await browser.open("/?year=77-1560", spy)
  await waitUntil("it was painted", async () => (await tab.run(lookAtAll)).every(isPainted))
  const painted = opacity((await tab.run(lookAtAll))[0])
  await tab.click("Hurry")
  await crash(browser, tab)
  const [atLoss, atReturn] = await tab.run(() => [dateAtLoss, dateAtReturn])
  assert.equal(atReturn, atLoss, "Time passed unseen.")
  await waitUntil("the year went on", async () => await tab.run(() => date()) !== atLoss)
  assert.ok(opacity((await tab.run(lookAtAll))[0]) > 0.95 * painted, "Some of it is missing.")
})
