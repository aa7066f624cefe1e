#!/usr/bin/env node
// Plays the built page in Chromium, and counts how much it asks of the device's audio.
import assert from "node:assert/strict"
import { readFileSync } from "node:fs"
import { after, test } from "node:test"
import { openSite } from "./support/chromium.mjs"
import { sampleRate } from "./support/recording.mjs"
import { air, linkTo, loudPart, tiptoe } from "./support/samples.mjs"

const recorder = readFileSync(new URL("support/recorder.js", import.meta.url), "utf8")
const site = await openSite(process.env.SITE, recorder)
after(() => site.close())

// A desktop kept up with about 170 tones at once, and not with twice that. A phone is slower.
const mostAtOnce = 64

// `steps` runs in the page, so it sees only a listener and the settings.
async function assertPlayable(chosen, steps) {
  const settings = JSON.stringify({ sampleRate, frameRate: 20, seconds: 4, ...chosen })
  await site.visit()
  const load = await site.evaluate(`measureLoad(${settings}, ${steps})`)
  assert.ok(1 <= load.mostAtOnce && load.mostAtOnce <= mostAtOnce, JSON.stringify(load))

  // A wave takes over half a megabyte, and there are only twelve notes.
  assert.ok(load.waves <= 12, JSON.stringify(load))
}

test("all 21 gaits at twice the tempo are no more than a device can play", async () => {
  await assertPlayable({}, async (listener, { seconds }) => {
    await listener.haveMadeEveryThrow()
    await listener.click("Tempo 1×")
    await listener.click("Play all")
    await listener.wait(seconds)
  })
})

const largestPiece = linkTo(air(Array(8).fill(loudPart(tiptoe))))

// Each way to fill the stair, kept up for the whole time.
const crowds = {
  "a replay of every gait": async (listener, { tempo, seconds }) => {
    await listener.haveMadeEveryThrow()
    await listener.setTempo(tempo)
    await listener.click("Play all")
    await listener.wait(seconds)
  },

  "handful after handful": async (listener, { tempo, seconds }) => {
    await listener.setTempo(tempo)
    await listener.throw("Glass", 15, 20)
    for (let i = 0; i < 5 * seconds; i++) {
      await listener.click("Throw a handful")
      await listener.wait(0.2)
    }
  },

  "the largest piece": async (listener, { tempo, seconds, largestPiece }) => {
    await listener.setTempo(tempo)
    await listener.playLink(largestPiece)
    await listener.wait(seconds)
  },

  "a replay over a crowd that stumbles": async (listener, { tempo, seconds }) => {
    await listener.haveMadeEveryThrow()
    await listener.setTempo(tempo)
    await listener.throw("Rubber", 40, 10)
    for (let i = 0; i < 4; i++) await listener.click("Throw a handful")
    await listener.click("Play all")
    await listener.wait(seconds)
  },
}

for (const [crowd, steps] of Object.entries(crowds)) {
  for (const [tempo, frameRate] of [["½×", 20], ["1×", 20], ["2×", 20], ["4×", 20], ["4×", 5]]) {
    test(`a device can play ${crowd}, at ${tempo} and ${frameRate} frames a second`, async () => {
      await assertPlayable({ tempo, frameRate, largestPiece }, steps)
    })
  }
}
