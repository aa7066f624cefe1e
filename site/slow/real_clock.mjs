#!/usr/bin/env node
// Times a piece's first two plays by the real audio clock, on a processor that's slowed fourfold.
// It takes a few minutes and needs a quiet machine, so the gate doesn't run it:
//
//     stet build && SITE=site/tmp/site site/slow/real_clock.mjs
import assert from "node:assert/strict"
import { test } from "node:test"
import { setTimeout as sleep } from "node:timers/promises"
import { openSite } from "../test/support/chromium.mjs"
import { air, firstClimb, linkTo, loudPart, tiptoe } from "../test/support/samples.mjs"

const visits = 5

// Notes each tone's time on the audio clock, and how long after the latest click that is.
const listening = `
  let clickedAt = 0
  addEventListener("click", () => (clickedAt = performance.now()), true)
  window.tones = []
  window.OscillatorNode = class extends OscillatorNode {
    start(when) {
      super.start(when)
      const ahead = Math.max(when - this.context.currentTime, 0) * 1000
      const at = this.context.currentTime * 1000 + ahead
      tones.push({ at, wait: performance.now() + ahead - clickedAt })
    }
  }
`

// Returns the tones of each play.
async function playTwice({ piece, tempoClicks, isKept }) {
  const site = await openSite(process.env.SITE, listening)
  try {
    await site.send("Emulation.setCPUThrottlingRate", { rate: 4 })
    await site.visit(linkTo(piece))
    if (isKept) {
      await site.click("Keep")
      await sleep(1000)
      await site.visit()
    }
    for (const label of tempoClicks) await site.click(label)

    const plays = []
    for (const _ of [1, 2]) {
      await sleep(1000)
      await site.click(`Play ${piece.name}`)
      await sleep(3500)
      plays.push(await site.evaluate("tones.splice(0)"))
    }
    return plays
  } finally {
    await site.close()
  }
}

const median = numbers => numbers.toSorted((a, b) => a - b)[numbers.length >> 1]

const solo = air([loudPart(tiptoe)], 1)
const hurried = { piece: firstClimb, tempoClicks: ["Tempo 1×", "Tempo 2×"], gaps: [109, 103, 111] }
const cases = {
  "Tiptoe at 1×, from its link": { piece: solo, tempoClicks: [], gaps: [162, 185, 202] },
  "First climb at 4×, from its link": hurried,
  "First climb at 4×, after a reload": { ...hurried, isKept: true },
}

for (const [name, chosen] of Object.entries(cases)) {
  test(`${name}, opens in time at its first play and its second`, async context => {
    const heard = []
    for (let i = 0; i < visits; i++) heard.push(await playTwice(chosen))

    for (const play of [0, 1]) {
      const plays = heard.map(it => it[play])
      assert.deepEqual(plays.map(tones => tones.length), Array(visits).fill(11))
      const gaps = [0, 1, 2].map(i => median(plays.map(tones => tones[i + 1].at - tones[i].at)))
      context.diagnostic(`play ${play + 1}: ${gaps.map(Math.round)} ms`)

      // The audio clock moves in steps of about 10 ms, and a slow frame adds to that.
      assert.ok(gaps.every((gap, i) => Math.abs(gap - chosen.gaps[i]) <= 25), `${gaps}`)
    }

    const delay = median(heard.map(([first, second]) => first[0].wait - second[0].wait))
    context.diagnostic(`the first play begins ${Math.round(delay)} ms later`)
    assert.ok(delay <= 500)
  })
}
