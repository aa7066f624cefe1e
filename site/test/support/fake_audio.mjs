// Runs in the page, where it stands in for the audio device. The browser's own Web Audio renders
// the sound offline, and what the page asks of it is noted: when each oscillator runs, and how many
// waves are made.
export function fakeAudio(clock, settings) {
  const audio = { context: null, oscillators: [], waves: 0 }

  // As on a phone, there's no sound until the page has asked to resume. A slow `device` holds up
  // the page for `setUp` seconds, and starts its clock `start` seconds after it was asked for. One
  // that `isHasty` says that it's running before then.
  window.AudioContext = class extends OfflineAudioContext {
    isResumed = false
    startsAt = 0

    constructor() {
      super(2, settings.seconds * settings.sampleRate, settings.sampleRate)
      audio.context = this
      if (!settings.device) return

      this.startsAt = clock.now + settings.device.start
      clock.holdUp(settings.device.setUp, settings.frameRate)
    }

    get state() {
      const hasStarted = clock.now >= this.startsAt || settings.device.isHasty
      return this.isResumed && hasStarted ? "running" : "suspended"
    }

    get currentTime() {
      return Math.max(clock.now - this.startsAt, 0)
    }

    async resume() {
      this.isResumed = true
    }
  }

  window.OscillatorNode = class extends OscillatorNode {
    span = { from: Infinity, to: Infinity }

    start(when) {
      super.start(when)
      this.span.from = when
      audio.oscillators.push(this.span)
    }

    stop(when) {
      super.stop(when)
      if (this.span.to > clock.now) this.span.to = when
    }
  }

  window.PeriodicWave = class extends PeriodicWave {
    constructor(...parameters) {
      super(...parameters)
      audio.waves++
    }
  }

  return audio
}
