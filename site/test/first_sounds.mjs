#!/usr/bin/env node
// Compares a visit's first sounds, on devices that are slow to start, with those of a speaker that
// was already awake.
import assert from "node:assert/strict"
import { test } from "node:test"
import { openRecorder } from "./support/recorder.mjs"
import { air, linkTo, loudPart, tiptoe } from "./support/samples.mjs"

// Runs in the page, and follows it for some `seconds` after the steps' last press, counting times
// from that. A sound comes with the time of the frame that played it, and where that drew the ball.
async function follow({ clock, audio, listener, settings }) {
  const { pressedAt } = listener
  const ballDrawn = () => document.querySelector(".ball .body").cx.baseVal.value
  const [sounds, firstBall] = [[], ballDrawn()]
  let firstMove = null
  while (clock.now < pressedAt + settings.seconds) {
    await listener.wait(1 / settings.frameRate)
    const [drawnAt, ball] = [clock.now - pressedAt, ballDrawn()]
    if (ball !== firstBall) firstMove ??= drawnAt
    for (const { from } of audio.oscillators.slice(sounds.length)) {
      sounds.push({ heardAt: audio.context.startsAt + from - pressedAt, drawnAt, ball })
    }
  }
  return { sounds, firstMove }
}

const link = linkTo(air([loudPart(tiptoe)]))
const timeSounds = await openRecorder({ frameRate: 40, seconds: 2, link, tiptoe }, follow)

// Each way to make a first sound. Tiptoe's notes come soonest, and closest together.
const openings = {
  "a piece": async (listener, { tempo, link }) => {
    await listener.setTempo(tempo)
    await listener.playLink(link)
  },

  "a try": async (listener, { tempo, link }) => {
    await listener.setTempo(tempo)
    await listener.openLink(link)
    await listener.click("Try part 1")
  },

  "a throw": async (listener, { tempo, tiptoe }) => {
    await listener.setTempo(tempo)
    await listener.throw("Wood", tiptoe.push, tiptoe.lift)
  },

  "a replay": async (listener, { tempo }) => {
    await listener.haveMadeEveryThrow()
    await listener.setTempo(tempo)
    await listener.click("Play Tiptoe")
  },
}

// Each is held up for a whole number of frames, so that its frames can be compared with others.
const devices = [
  { setUp: 0.1, start: 0.01 },
  { setUp: 0.4, start: 0.01 },
  { setUp: 0.025, start: 0.41 },
  { setUp: 0.2, start: 0.31, isHasty: true },
]

for (const [opening, steps] of Object.entries(openings)) {
  for (const tempo of ["1×", "4×"]) {
    test(`${opening} at ${tempo} keeps time as a visit's first sound, with its ball`, async () => {
      const usual = await timeSounds({ tempo, seconds: 1.5 }, steps)
      assert.ok(usual.sounds.length >= 3)

      for (const device of devices) {
        const first = await timeSounds({ tempo, device }, steps)
        const delay = first.sounds[0].heardAt - usual.sounds[0].heardAt
        assert.ok(delay <= 0.5, JSON.stringify({ device, delay }))

        for (const [i, expected] of usual.sounds.entries()) {
          const found = first.sounds[i]
          const story = JSON.stringify({ device, delay, i, expected, found })
          assert.ok(Math.abs(found.heardAt - delay - expected.heardAt) < 0.001, story)
          assert.ok(Math.abs(found.drawnAt - delay - expected.drawnAt) < 0.001, story)
          assert.ok(Math.abs(found.ball - expected.ball) < 0.2, story)
        }
      }
    })
  }
}

test("if the browser never gives sound, the ball still moves within half a second", async () => {
  const device = { setUp: 0.1, start: 1000 }
  const { sounds, firstMove } = await timeSounds({ tempo: "1×", device }, openings["a throw"])
  assert.ok(sounds.length === 0 && 0 < firstMove && firstMove <= 0.5 + 1 / 40, `${firstMove}`)
})

test("what lands before a late device has started isn't saved up", async () => {
  const device = { setUp: 0.1, start: 0.8, isHasty: true }
  const { sounds } = await timeSounds({ tempo: "4×", device }, openings["a piece"])
  const gaps = sounds.slice(1).map((it, i) => it.heardAt - sounds[i].heardAt)
  assert.ok(gaps.length > 5 && gaps.every(gap => gap > 0.035), `${gaps}`)
})
