#!/usr/bin/env node
// Compares a visit's first sounds, on devices that are slow to start, with those of a speaker that
// was already awake.
import assert from "node:assert/strict"
import { readFileSync } from "node:fs"
import { after, test } from "node:test"
import { openSite } from "./support/chromium.mjs"
import { air, linkTo, loudPart, tiptoe } from "./support/samples.mjs"
import { sampleRate } from "./support/recording.mjs"

const recorder = readFileSync(new URL("support/recorder.js", import.meta.url), "utf8")
const site = await openSite(process.env.SITE, recorder)
after(() => site.close())

// `steps` runs in the page, so it sees only a listener and the settings.
async function timeSounds(chosen, steps) {
  const link = linkTo(air([loudPart(tiptoe)]))
  const settings = JSON.stringify({ sampleRate, frameRate: 40, seconds: 2, link, tiptoe, ...chosen })
  await site.visit()
  return site.evaluate(`timeSounds(${settings}, ${steps})`)
}

// Each way to make a first sound. Tiptoe's notes come soonest, and closest together.
const openings = {
  "a piece": async (listener, { tempo, link }) => {
    await listener.setTempo(tempo)
    await listener.playLink(link)
  },

  "a try": async (listener, { tempo, link }) => {
    await listener.setTempo(tempo)
    await listener.openLink(link)
    await listener.click("Try part 1")
  },

  "a throw": async (listener, { tempo, tiptoe }) => {
    await listener.setTempo(tempo)
    await listener.throw("Wood", tiptoe.push, tiptoe.lift)
  },

  "a replay": async (listener, { tempo }) => {
    await listener.haveMadeEveryThrow()
    await listener.setTempo(tempo)
    await listener.click("Play Tiptoe")
  },
}

// Each is held up for a whole number of frames, so that its frames can be compared with others.
const devices = [
  { setUp: 0.1, start: 0.01 },
  { setUp: 0.4, start: 0.01 },
  { setUp: 0.025, start: 0.41 },
  { setUp: 0.2, start: 0.31, isHasty: true },
]

for (const [opening, steps] of Object.entries(openings)) {
  for (const tempo of ["1×", "4×"]) {
    test(`${opening} at ${tempo} keeps time as a visit's first sound, with its ball`, async () => {
      const usual = await timeSounds({ tempo, seconds: 1.5 }, steps)
      assert.ok(usual.sounds.length >= 3)

      for (const device of devices) {
        const first = await timeSounds({ tempo, device }, steps)
        const delay = first.sounds[0].heardAt - usual.sounds[0].heardAt
        assert.ok(delay <= 0.5, JSON.stringify({ device, delay }))

        for (const [i, expected] of usual.sounds.entries()) {
          const found = first.sounds[i]
          const story = JSON.stringify({ device, delay, i, expected, found })
          assert.ok(Math.abs(found.heardAt - delay - expected.heardAt) < 0.001, story)
          assert.ok(Math.abs(found.drawnAt - delay - expected.drawnAt) < 0.001, story)
          assert.ok(Math.abs(found.ball - expected.ball) < 0.2, story)
        }
      }
    })
  }
}

test("if the browser never gives sound, the ball still moves within half a second", async () => {
  const device = { setUp: 0.1, start: 1000 }
  const { sounds, firstMove } = await timeSounds({ tempo: "1×", device }, openings["a throw"])
  assert.ok(sounds.length === 0 && 0 < firstMove && firstMove <= 0.5 + 1 / 40, `${firstMove}`)
})

test("what lands before a late device has started isn't saved up", async () => {
  const device = { setUp: 0.1, start: 0.8, isHasty: true }
  const { sounds } = await timeSounds({ tempo: "4×", device }, openings["a piece"])
  const gaps = sounds.slice(1).map((it, i) => it.heardAt - sounds[i].heardAt)
  assert.ok(gaps.length > 5 && gaps.every(gap => gap > 0.035), `${gaps}`)
})
