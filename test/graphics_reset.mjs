#!/usr/bin/env node
// Crashes Chromium's graphics, as a driver might, and watches the picture come back.
import { waitUntil, withChromium } from "./support/chromium.mjs"

// Only a canvas that's on the GPU is lost, so this gives Chromium one that's drawn in software.
const gpu = [
  "--use-gl=angle",
  "--use-angle=swiftshader",
  "--ignore-gpu-blocklist",
  "--enable-gpu-rasterization",
  "--enable-unsafe-swiftshader",
]

function spy() {
  window.restorations = 0
  document.addEventListener("contextrestored", () => restorations += 1, true)

  // This reads a copy, since a canvas that's read is soon taken off the GPU.
  window.look = async canvas => {
    const copy = new OffscreenCanvas(100, 60).getContext("2d", { willReadFrequently: true })
    const picture = await createImageBitmap(canvas).catch(() => null)
    if (picture) copy.drawImage(picture, 0, 0, 100, 60)
    return [...copy.getImageData(0, 0, 100, 60).data]
  }
}

const lookAtAll = () => Promise.all([...document.querySelectorAll("canvas")].map(look))
const isPainted = pixels => pixels.filter(level => level > 0).length > pixels.length / 10
const isLike = (a, b) => a.filter((level, i) => Math.abs(level - b[i]) > 8).length < a.length / 500

async function crash(browser, tab) {
  const before = await tab.run(() => restorations)
  await browser.send("Browser.crashGpuProcess")
  await waitUntil("the canvas was restored", async () => await tab.run(() => restorations) > before)
}

async function expectAllToReturn(browser, tab) {
  await waitUntil("it was painted", async () => (await tab.run(lookAtAll)).every(isPainted))
  const before = await tab.run(lookAtAll)
  await crash(browser, tab)
  await waitUntil("the picture came back as it was", async () => {
    return (await tab.run(lookAtAll)).every((pixels, i) => isLike(pixels, before[i]))
  })
}

await withChromium(gpu, async browser => {
  await expectAllToReturn(browser, await browser.open("/?year=77-800", spy))
})
