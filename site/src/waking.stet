// Wakes the speaker, and says when the stair has to wait for it.
import ./speaker { Speaker }

// With the frames that follow it, this makes a visit's first sound up to half a second late.
const longest_wait = 450ms

var is_speaker_woken = false

pub live is_waiting = wait_for_speaker.running

pub fn wake_speaker() {
  if not @is_speaker_woken and not Speaker.is_ready() { wait_for_speaker() }
  @is_speaker_woken = true
  Speaker.wake()
}

// The stair stands still while the speaker is first set up. If it made up that time, the notes that
// were due would all come at once. If the browser gives no sound, it goes on in silence.
action wait_for_speaker() {
  skip if running

  deadline = Clock.monotonic() + longest_wait
  loop {
    // At least one frame has to pass, since the next may bear a time from before the setting up.
    _ = await Window.next_frame()
    if Speaker.is_ready() or Clock.monotonic() >= deadline { return }
  }
}
