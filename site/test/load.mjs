#!/usr/bin/env node
// Plays the built page in Chromium, and counts how much it asks of the device's audio.
import assert from "node:assert/strict"
import { readFileSync } from "node:fs"
import { after, test } from "node:test"
import { openSite } from "./support/chromium.mjs"
import { sampleRate } from "./support/recording.mjs"

const recorder = readFileSync(new URL("support/recorder.js", import.meta.url), "utf8")
const site = await openSite(process.env.SITE, recorder)
after(() => site.close())

// A desktop kept up with about 170 tones at once, and not with twice that. A phone is slower.
const mostAtOnce = 64

// `steps` runs in the page, so it sees only a listener and the settings.
async function assertPlayable(chosen, steps) {
  const settings = JSON.stringify({ sampleRate, frameRate: 20, seconds: 4, ...chosen })
  await site.visit()
  const load = await site.evaluate(`measureLoad(${settings}, ${steps})`)
  assert.ok(1 <= load.mostAtOnce && load.mostAtOnce <= mostAtOnce, JSON.stringify(load))

  // A wave takes over half a megabyte, and there are only twelve notes.
  assert.ok(load.waves <= 12, JSON.stringify(load))
}

test("all 21 gaits at twice the tempo are no more than a device can play", async () => {
  await assertPlayable({}, async (listener, { seconds }) => {
    await listener.haveMadeEveryThrow()
    await listener.click("Tempo 1×")
    await listener.click("Play all")
    await listener.wait(seconds)
  })
})
