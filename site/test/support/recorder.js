// Runs in the page, where it takes over the frames and the audio clock. The browser's own Web Audio
// then renders the sound offline, so a recording doesn't depend on how fast the machine is.
{
  localStorage.clear()

  let now = 0
  let settings = null
  let context = null
  let pressedAt = 0
  const frameRequests = new Map()
  let lastRequest = 0

  // A frame that's held up bears the time at which it was due.
  let frameDue = null

  performance.now = () => now * 1000
  window.requestAnimationFrame = callback => {
    frameRequests.set(++lastRequest, callback)
    return lastRequest
  }
  window.cancelAnimationFrame = request => frameRequests.delete(request)

  // As on a phone, there's no sound until the page has asked to resume. A slow `device` holds up the
  // page for `setUp` seconds, and starts its clock `start` seconds after it was asked for. One that
  // `isHasty` says that it's running before then.
  window.AudioContext = class extends OfflineAudioContext {
    isResumed = false
    startsAt = 0

    constructor() {
      super(2, settings.seconds * settings.sampleRate, settings.sampleRate)
      context = this
      if (!settings.device) return

      this.startsAt = now + settings.device.start
      frameDue = now + 1 / settings.frameRate
      now += settings.device.setUp
    }

    get state() {
      const hasStarted = now >= this.startsAt || settings.device.isHasty
      return this.isResumed && hasStarted ? "running" : "suspended"
    }

    get currentTime() {
      return Math.max(now - this.startsAt, 0)
    }

    async resume() {
      this.isResumed = true
    }
  }

  // Offline rendering takes as long as it needs, so what would overload a device is counted.
  const oscillators = []
  let waves = 0

  window.OscillatorNode = class extends OscillatorNode {
    span = { from: Infinity, to: Infinity }

    start(when) {
      super.start(when)
      this.span.from = when
      oscillators.push(this.span)
    }

    stop(when) {
      super.stop(when)
      if (this.span.to > now) this.span.to = when
    }
  }

  window.PeriodicWave = class extends PeriodicWave {
    constructor(...parameters) {
      super(...parameters)
      waves++
    }
  }

  const settle = () => scheduler.postTask(() => {})

  async function drawFrame() {
    const callbacks = [...frameRequests.values()]
    frameRequests.clear()
    for (const callback of callbacks) callback((frameDue ?? now) * 1000)
    frameDue = null
    await settle()
  }

  const listener = {
    async click(label) {
      pressedAt = now
      buttonLabeled(label).click()
      await settle()
    },

    async throw(ball, push, lift) {
      await this.click(ball)
      for (const [id, value] of Object.entries({ push, lift })) {
        const slider = document.getElementById(id)
        slider.value = value
        slider.dispatchEvent(new Event("input", { bubbles: true }))
      }
      await this.click("Throw")
    },

    async setTempo(tempo) {
      const tempos = ["1×", "2×", "4×", "½×"]
      for (const it of tempos.slice(0, tempos.indexOf(tempo))) await this.click(`Tempo ${it}`)
    },

    async wait(seconds) {
      for (let frame = 0; frame < Math.round(seconds * settings.frameRate); frame++) {
        now += 1 / settings.frameRate
        await drawFrame()
      }
    },

    // The page takes this for another tab's save.
    async haveMadeEveryThrow() {
      const upTo = most => Array.from({ length: most }, (_, i) => i + 1)
      const throws = ["glass", "rubber", "wood"].flatMap(ball =>
        upTo(48).flatMap(push => upTo(30).map(lift => ({ ball, push, lift }))),
      )
      const [key, newValue] = ["notebook", JSON.stringify({ kept: throws, tried: throws })]
      localStorage.setItem(key, newValue)
      dispatchEvent(new StorageEvent("storage", { key, newValue, storageArea: localStorage }))
      await settle()
    },

    async openLink(link) {
      location.assign(link)
      while (!document.querySelector(".opened")) await settle()
    },

    async playLink(link) {
      await this.openLink(link)
      await this.click(document.querySelector(".opened .play").ariaLabel)
    },

    // It takes two frames, though only a sample of the recording.
    async wakeSpeaker() {
      await this.click("Mute")
      await this.click("Unmute")
      now += 1 / settings.sampleRate
      await drawFrame()
      await drawFrame()
    },

    takePhoneCall() {
      context.isResumed = false
    },
  }

  async function perform(chosen, steps) {
    settings = chosen
    while (!document.querySelector(".ball") || frameRequests.size === 0) await settle()
    await drawFrame()
    if (!settings.device) await listener.wakeSpeaker()
    await steps(listener, settings)
  }

  window.measureLoad = async (chosen, steps) => {
    await perform(chosen, steps)
    const runningAt = time => oscillators.filter(it => it.from <= time && time < it.to).length
    return { waves, mostAtOnce: Math.max(...oscillators.map(it => runningAt(it.from))) }
  }

  // Follows the page for some `seconds` after the steps' last press, and counts times from that. A
  // sound comes with the time of the frame that played it, and where that frame drew the ball.
  window.timeSounds = async (chosen, steps) => {
    await perform(chosen, steps)
    const ballDrawn = () => document.querySelector(".ball .body").cx.baseVal.value
    const [sounds, firstBall] = [[], ballDrawn()]
    let firstMove = null
    while (now < pressedAt + settings.seconds) {
      await listener.wait(1 / settings.frameRate)
      const [drawnAt, ball] = [now - pressedAt, ballDrawn()]
      if (ball !== firstBall) firstMove ??= drawnAt
      for (const { from } of oscillators.slice(sounds.length)) {
        sounds.push({ heardAt: context.startsAt + from - pressedAt, drawnAt, ball })
      }
    }
    return { sounds, firstMove }
  }

  // Returns the samples of the left and right channels.
  window.record = async (chosen, steps) => {
    await perform(chosen, steps)
    const buffer = await context.startRendering()
    return [0, 1].map(channel => [...buffer.getChannelData(channel)])
  }
}
