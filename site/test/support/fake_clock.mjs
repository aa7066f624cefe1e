// Runs in the page, where it takes over the time and the frames. `now` is in seconds.
export function fakeClock() {
  const frameRequests = new Map()
  let lastRequest = 0
  let frameDue = null

  const clock = {
    now: 0,

    // Lets the page finish what it's doing, with no time passing.
    settle: () => scheduler.postTask(() => {}),

    isFrameWanted: () => frameRequests.size > 0,

    // The frame that's held up bears the time at which it was due.
    holdUp(seconds, frameRate) {
      frameDue = clock.now + 1 / frameRate
      clock.now += seconds
    },

    async drawFrame() {
      const callbacks = [...frameRequests.values()]
      frameRequests.clear()
      for (const callback of callbacks) callback((frameDue ?? clock.now) * 1000)
      frameDue = null
      await clock.settle()
    },
  }

  performance.now = () => clock.now * 1000
  window.requestAnimationFrame = callback => {
    frameRequests.set(++lastRequest, callback)
    return lastRequest
  }
  window.cancelAnimationFrame = request => frameRequests.delete(request)
  return clock
}
