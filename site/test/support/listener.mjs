// Runs in the page, and gives the steps that a listener can take there.
export function makeListener(clock, audio, settings) {
  return {
    pressedAt: 0,

    async click(label) {
      this.pressedAt = clock.now
      buttonLabeled(label).click()
      await clock.settle()
    },

    async throw(ball, push, lift) {
      await this.click(ball)
      for (const [id, value] of Object.entries({ push, lift })) {
        const slider = document.getElementById(id)
        slider.value = value
        slider.dispatchEvent(new Event("input", { bubbles: true }))
      }
      await this.click("Throw")
    },

    async setTempo(tempo) {
      const tempos = ["1×", "2×", "4×", "½×"]
      for (const it of tempos.slice(0, tempos.indexOf(tempo))) await this.click(`Tempo ${it}`)
    },

    async wait(seconds) {
      for (let frame = 0; frame < Math.round(seconds * settings.frameRate); frame++) {
        clock.now += 1 / settings.frameRate
        await clock.drawFrame()
      }
    },

    // The page takes this for another tab's save.
    async haveMadeEveryThrow() {
      const upTo = most => Array.from({ length: most }, (_, i) => i + 1)
      const throws = ["glass", "rubber", "wood"].flatMap(ball =>
        upTo(48).flatMap(push => upTo(30).map(lift => ({ ball, push, lift }))),
      )
      const [key, newValue] = ["notebook", JSON.stringify({ kept: throws, tried: throws })]
      localStorage.setItem(key, newValue)
      dispatchEvent(new StorageEvent("storage", { key, newValue, storageArea: localStorage }))
      await clock.settle()
    },

    async openLink(link) {
      location.assign(link)
      while (!document.querySelector(".opened")) await clock.settle()
    },

    async playLink(link) {
      await this.openLink(link)
      await this.click(document.querySelector(".opened .play").ariaLabel)
    },

    // It takes two frames, though only a sample of the recording.
    async wakeSpeaker() {
      await this.click("Mute")
      await this.click("Unmute")
      clock.now += 1 / settings.sampleRate
      await clock.drawFrame()
      await clock.drawFrame()
    },

    takePhoneCall() {
      audio.context.isResumed = false
    },
  }
}
