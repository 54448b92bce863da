#!/usr/bin/env node
// Listens at the speaker while the carol is stopped and started, by "Sound" and by Pause.
import assert from "node:assert/strict"
import { waitUntil, withChromium } from "./support/chromium.mjs"

// Whatever is connected to the speaker goes to an analyser too.
function listen() {
  const connect = AudioNode.prototype.connect
  AudioNode.prototype.connect = function (to, ...rest) {
    if (to instanceof AudioDestinationNode) {
      window.ear ??= new AnalyserNode(this.context, { fftSize: 1024 })
      connect.call(this, window.ear)
    }

    return connect.call(this, to, ...rest)
  }

  window.level = () => {
    const samples = new Float32Array(1024)
    window.ear?.getFloatTimeDomainData(samples)
    return Math.max(...samples.map(Math.abs))
  }
}

// This goes by the sound's own clock, so a busy machine makes no difference.
async function loudestFrom(start, end) {
  const pressed = ear.context.currentTime
  let loudest = 0
  for (let since = 0; since < end;) {
    await new Promise(resolve => setTimeout(resolve, 5))
    since = ear.context.currentTime - pressed
    if (since >= start) loudest = Math.max(loudest, level())
  }

  return loudest
}

await withChromium([], async browser => {
  for (const [stop, start] of [["Sound", "Sound"], ["Pause", "Play"]]) {
    const tab = await browser.open("/?year=77-6720", listen)
    const isSounding = () => tab.run(() => level() > 0.05)
    await tab.click("Sing it aloud")
    await waitUntil("the first note sounded", isSounding)
    await tab.click(stop)
    assert.equal(await tab.run(loudestFrom, 0.25, 1), 0, `It's still sounding after ${stop}.`)
    await tab.click(start)
    await waitUntil("the next note sounded", isSounding)
    await tab.close()
  }
})
