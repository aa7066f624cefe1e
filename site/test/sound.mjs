#!/usr/bin/env node
// Plays the built page in Chromium, and listens to what comes out.
import assert from "node:assert/strict"
import { test } from "node:test"
import { openRecorder } from "./support/recorder.mjs"
import { Recording, sum } from "./support/recording.mjs"
import { air, canter, glassWalk, linkTo, loudPart, tiptoe } from "./support/samples.mjs"

// Runs in the page, and returns the samples of the left and right channels.
async function render({ audio }) {
  const buffer = await audio.context.startRendering()
  return [0, 1].map(channel => [...buffer.getChannelData(channel)])
}

const channelsOf = await openRecorder({ frameRate: 30 }, render)
const record = async (chosen, steps) => new Recording(...(await channelsOf(chosen, steps)))

function assertWithin(low, value, high) {
  assert.ok(low <= value && value <= high, `${value} isn't from ${low} to ${high}`)
}

// Push 15 with lift 20 leaves B♭ at 74 risers a second, and comes down on C at 66. That takes
// 140 / 280 of the stair's seconds, which is a third of a second at the usual tempo.
const firstLanding = 1 / 3

// Each tread that the stair turns first, in 4/9 of a second, makes the note a semitone higher.
function recordOneTone({ ball = "Rubber", semitones = 0, frameRate = 30, seconds }) {
  return record({ ball, semitones, frameRate, seconds }, async (listener, { ball, semitones }) => {
    if (semitones > 0) await listener.wait(((semitones + 0.5) * 4) / 9)
    await listener.throw(ball, 15, 20)
    await listener.wait(0.4)
    await listener.click("Pause")
  })
}

for (const [semitones, name] of "C C♯ D E♭ E F F♯ G A♭ A B♭ B".split(" ").entries()) {
  const ball = ["Wood", "Rubber", "Glass"][semitones % 3]

  test(`${ball} on ${name} sounds that note in several octaves, and nothing else`, async () => {
    const sound = await recordOneTone({ ball, semitones, seconds: 1.5 + semitones / 2 })
    const tone = sound.between(sound.onset, sound.onset + 0.1)
    const lowest = 55 * 2 ** ((semitones - 9) / 12)
    const shares = [1, 2, 4, 8, 16, 32, 64, 128].map(times => tone.shareAt(lowest * times))
    assertWithin(0.1, tone.level, 0.3)
    assertWithin(0.95, sum(shares), 1.01)
    assertWithin(5, shares.filter(share => share > 0.001).length, 8)

    // Every note is centered on the C at 523 Hz, which is why the scale never gets anywhere. The
    // filter and the echo shift that, by less than a whole tone.
    const middle = lowest * 2 ** (sum(shares.map((share, octave) => share * octave)) / sum(shares))
    assertWithin(466, middle, 587)
  })
}

test("a tone starts 50 ms after its landing, wherever that falls between frames", async () => {
  for (const frameRate of [22, 29, 60, 144]) {
    const sound = await recordOneTone({ frameRate, seconds: 0.5 })

    // The limiter looks ahead by 6 ms.
    assertWithin(0.055, sound.onset - firstLanding, 0.057)
  }
})

test("wood dies away first and glass last, and all of them end in silence", async () => {
  const levels = []
  for (const ball of ["Wood", "Rubber", "Glass"]) {
    const sound = await recordOneTone({ ball, seconds: 5 })
    levels.push(sound.between(0.8, 1.2).level)
    assertWithin(0, sound.between(4, 5).peak, 0.0001)
  }
  assert.ok(0 < levels[0] && levels[0] < levels[1] && levels[1] < levels[2], `${levels}`)
})

test("the stairwell echoes after a tone has stopped", async () => {
  const sound = await recordOneTone({ ball: "Wood", seconds: 2 })
  assertWithin(0.0001, sound.between(1.5, 1.7).level, 0.01)
})

test("a stumble is a thud that falls", async () => {
  const sound = await record({ seconds: 1 }, async listener => {
    await listener.throw("Rubber", 1, 1)
    await listener.wait(1)
  })
  const pitches = Array.from({ length: 100 }, (_, i) => 10 * (i + 1))
  const pitchAfter = seconds => {
    const part = sound.between(sound.onset + seconds, sound.onset + seconds + 0.05)
    return pitches.reduce((best, it) => (part.shareAt(it) > part.shareAt(best) ? it : best))
  }
  assertWithin(0.1, sound.peak, 0.5)
  assertWithin(220, pitchAfter(0), 260)
  assertWithin(130, pitchAfter(0.15), 170)
})

test("an earlier ball is softer than the latest", async () => {
  const latest = await recordOneTone({ seconds: 1 })
  const earlier = await record({ seconds: 1 }, async listener => {
    await listener.throw("Rubber", 15, 20)
    await listener.wait(0.2)
    await listener.throw("Rubber", 15, 20)
    await listener.wait(0.2)
  })
  assertWithin(0.25, earlier.level / latest.level, 0.5)
})

// This ball is on the right of the ring after 1.5 seconds, and on the left two seconds later.
test("a ball is heard on the side where it lands", async () => {
  const sound = await record({ seconds: 4 }, async listener => {
    await listener.throw("Rubber", 15, 20)
    await listener.wait(4)
  })
  assertWithin(0.5, sound.between(1.5, 2).balance, 0.9)
  assertWithin(-0.9, sound.between(3.5, 4).balance, -0.5)
})

test("landings during a phone call aren't saved up, and the next throw is heard", async () => {
  const sound = await record({ seconds: 4 }, async listener => {
    await listener.throw("Rubber", 18, 20)
    listener.takePhoneCall()
    await listener.wait(3)
    await listener.throw("Rubber", 15, 20)
    await listener.wait(1)
  })
  assertWithin(0.055, sound.onset - 3 - firstLanding, 0.057)
})

test("handfuls at the highest tempo don't clip", async () => {
  const sound = await record({ seconds: 4 }, async listener => {
    await listener.setTempo("4×")
    await listener.throw("Glass", 15, 20)
    for (let i = 0; i < 5; i++) await listener.click("Throw a handful")
    await listener.wait(4)
  })
  assertWithin(0.1, sound.peak, 0.99)
})

function recordReplay(button, tempo = "1×") {
  return record({ button, tempo, seconds: 5 }, async (listener, { button, tempo }) => {
    await listener.setTempo(tempo)
    await listener.haveMadeEveryThrow()
    await listener.click(button)
    await listener.wait(5)
  })
}

test("all 21 gaits together don't clip, and are about as loud as one", async () => {
  const [one, all] = [await recordReplay("Play Canter"), await recordReplay("Play all")]
  assertWithin(0.1, all.peak, 0.99)
  assertWithin(0.7, all.level / one.level, 1.4)
})

test("the oldest tones make room for new ones, so a full replay at speed has no gaps", async () => {
  const sound = await recordReplay("Play all", "4×")
  assertWithin(0.1, sound.peak, 0.99)
  for (let tenth = 10; tenth < 50; tenth++) {
    assertWithin(0.1, sound.between(tenth / 10, (tenth + 1) / 10).level, 0.4)
  }
})

function recordPiece(parts, tempo) {
  const link = linkTo(air(parts))
  return record({ link, tempo, seconds: 3 }, async (listener, { link, tempo }) => {
    await listener.setTempo(tempo)
    await listener.playLink(link)
    await listener.wait(3)
  })
}

// Parts in unison are the worst case, since their waves add up exactly.
test("eight loud parts don't clip, in unison or in a chord", async () => {
  for (const thrown of [tiptoe, canter, glassWalk]) {
    for (const [tempo, step] of [["½×", 0], ["4×", 0], ["4×", 1]]) {
      const part = (_, i) => loudPart(thrown, i * step)
      const sound = await recordPiece(Array.from({ length: 8 }, part), tempo)
      assertWithin(0.1, sound.peak, 0.99)
    }
  }
})

test("soft, medium and loud are clearly apart, for one part or for eight", async () => {
  for (const length of [1, 8]) {
    const levels = []
    for (const loudness of ["soft", "medium", "loud"]) {
      const parts = Array.from({ length }, (_, note) => ({ throw: canter, note, loudness }))
      levels.push((await recordPiece(parts, "1×")).level)
    }
    assert.ok(1.2 * levels[0] < levels[1] && 1.2 * levels[1] < levels[2], `${levels}`)
  }
})
