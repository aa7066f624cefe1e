// Runs in the page, where it takes over the frames and the audio clock. The browser's own Web Audio
// then renders the sound offline, so a recording doesn't depend on how fast the machine is.
{
  localStorage.clear()

  let now = 0
  let settings = null
  let context = null
  const frameRequests = new Map()
  let lastRequest = 0

  window.requestAnimationFrame = callback => {
    frameRequests.set(++lastRequest, callback)
    return lastRequest
  }
  window.cancelAnimationFrame = request => frameRequests.delete(request)

  // As on a phone, there's no sound until the page has asked to resume.
  window.AudioContext = class extends OfflineAudioContext {
    state = "suspended"

    constructor() {
      super(2, settings.seconds * settings.sampleRate, settings.sampleRate)
      context = this
    }

    get currentTime() {
      return now
    }

    async resume() {
      this.state = "running"
    }
  }

  const settle = () => scheduler.postTask(() => {})

  async function drawFrame() {
    const callbacks = [...frameRequests.values()]
    frameRequests.clear()
    for (const callback of callbacks) callback(now * 1000)
    await settle()
  }

  const listener = {
    async click(label) {
      const buttons = [...document.querySelectorAll("button")]
      buttons.find(it => (it.ariaLabel ?? it.textContent) === label).click()
      await settle()
    },

    async throw(ball, push, lift) {
      await this.click(ball)
      for (const [id, value] of Object.entries({ push, lift })) {
        const slider = document.getElementById(id)
        slider.value = value
        slider.dispatchEvent(new Event("input", { bubbles: true }))
      }
      await this.click("Throw")
    },

    async wait(seconds) {
      for (let frame = 0; frame < Math.round(seconds * settings.frameRate); frame++) {
        now += 1 / settings.frameRate
        await drawFrame()
      }
    },

    // The page takes this for another tab's save.
    async haveThrown(throws) {
      const [key, newValue] = ["notebook", JSON.stringify({ kept: throws, tried: throws })]
      localStorage.setItem(key, newValue)
      dispatchEvent(new StorageEvent("storage", { key, newValue, storageArea: localStorage }))
      await settle()
    },

    takePhoneCall() {
      context.state = "suspended"
    },
  }

  // Returns the samples of the left and right channels.
  window.record = async (chosen, steps) => {
    settings = chosen
    while (!document.querySelector(".ball") || frameRequests.size === 0) await settle()
    await drawFrame()
    await steps(listener, settings)

    const buffer = await context.startRendering()
    return [0, 1].map(channel => [...buffer.getChannelData(channel)])
  }
}
