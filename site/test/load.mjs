#!/usr/bin/env node
// Plays the built page in Chromium, and counts how much it asks of the device's audio.
import assert from "node:assert/strict"
import { test } from "node:test"
import { openRecorder } from "./support/recorder.mjs"
import { air, linkTo, loudPart, tiptoe } from "./support/samples.mjs"

// A desktop kept up with about 170 tones at once, and not with twice that. A phone is slower.
const mostAtOnce = 64

// Runs in the page. Offline rendering takes as long as it needs, so what would overload a device is
// counted.
function countLoad({ audio: { oscillators, waves } }) {
  const runningAt = time => oscillators.filter(it => it.from <= time && time < it.to).length
  return { waves, mostAtOnce: Math.max(...oscillators.map(it => runningAt(it.from))) }
}

const loadOf = await openRecorder({ frameRate: 20, seconds: 4 }, countLoad)

async function assertPlayable(chosen, steps) {
  const load = await loadOf(chosen, steps)
  assert.ok(1 <= load.mostAtOnce && load.mostAtOnce <= mostAtOnce, JSON.stringify(load))

  // A wave takes over half a megabyte, and there are only twelve notes.
  assert.ok(load.waves <= 12, JSON.stringify(load))
}

test("all 21 gaits at twice the tempo are no more than a device can play", async () => {
  await assertPlayable({}, async (listener, { seconds }) => {
    await listener.haveMadeEveryThrow()
    await listener.click("Tempo 1×")
    await listener.click("Play all")
    await listener.wait(seconds)
  })
})

const largestPiece = linkTo(air(Array(8).fill(loudPart(tiptoe))))

// Each way to fill the stair, kept up for the whole time.
const crowds = {
  "a replay of every gait": async (listener, { tempo, seconds }) => {
    await listener.haveMadeEveryThrow()
    await listener.setTempo(tempo)
    await listener.click("Play all")
    await listener.wait(seconds)
  },

  "handful after handful": async (listener, { tempo, seconds }) => {
    await listener.setTempo(tempo)
    await listener.throw("Glass", 15, 20)
    for (let i = 0; i < 5 * seconds; i++) {
      await listener.click("Throw a handful")
      await listener.wait(0.2)
    }
  },

  "the largest piece": async (listener, { tempo, seconds, largestPiece }) => {
    await listener.setTempo(tempo)
    await listener.playLink(largestPiece)
    await listener.wait(seconds)
  },

  "a replay over a crowd that stumbles": async (listener, { tempo, seconds }) => {
    await listener.haveMadeEveryThrow()
    await listener.setTempo(tempo)
    await listener.throw("Rubber", 40, 10)
    for (let i = 0; i < 4; i++) await listener.click("Throw a handful")
    await listener.click("Play all")
    await listener.wait(seconds)
  },
}

for (const [crowd, steps] of Object.entries(crowds)) {
  for (const [tempo, frameRate] of [["½×", 20], ["1×", 20], ["2×", 20], ["4×", 20], ["4×", 5]]) {
    test(`a device can play ${crowd}, at ${tempo} and ${frameRate} frames a second`, async () => {
      await assertPlayable({ tempo, frameRate, largestPiece }, steps)
    })
  }
}
