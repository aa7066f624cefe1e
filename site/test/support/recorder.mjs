// Plays the built page by a fake clock and on a fake audio device, so that what's measured doesn't
// depend on how fast the machine is.
//
// A function that runs in the page is sent there as text, so it can't use the rest of its file.
import { after } from "node:test"
import { openSite } from "./chromium.mjs"
import { fakeAudio } from "./fake_audio.mjs"
import { fakeClock } from "./fake_clock.mjs"
import { makeListener } from "./listener.mjs"
import { sampleRate } from "./recording.mjs"

// Runs in the page, before the page's own script.
function prepare(fakeClock, fakeAudio, makeListener) {
  localStorage.clear()
  const settings = {}
  const clock = fakeClock()
  const audio = fakeAudio(clock, settings)
  const listener = makeListener(clock, audio, settings)

  window.play = async (chosen, steps, measure) => {
    Object.assign(settings, chosen)
    while (!document.querySelector(".ball") || !clock.isFrameWanted()) await clock.settle()
    await clock.drawFrame()
    if (!settings.device) await listener.wakeSpeaker()
    await steps(listener, settings)
    return measure({ clock, audio, listener, settings })
  }
}

// Returns a function that makes a first visit, takes some steps, and gives what `measure` then
// finds. Both the steps and `measure` run in the page. The settings need `frameRate` and `seconds`,
// and may have a slow `device`, and whatever else the steps use.
export async function openRecorder(defaults, measure) {
  const preamble = `(${prepare})(${fakeClock}, ${fakeAudio}, ${makeListener})`
  const site = await openSite(process.env.SITE, preamble)
  after(() => site.close())

  return async (chosen, steps) => {
    const settings = JSON.stringify({ sampleRate, ...defaults, ...chosen })
    await site.visit()
    return site.evaluate(`play(${settings}, ${steps}, ${measure})`)
  }
}
