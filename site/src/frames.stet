// The clock that moves the stage, a frame at a time.
import ./playback
import ./stage
import ./waking

task animate {
  run while not playback.is_paused and not waking.is_waiting

  var last_frame = await Window.next_frame()
  loop {
    now = await Window.next_frame()

    // A hidden tab gets no frames, and picks up where it left off.
    stage.advance(playback.tempo.rate * min(now - last_frame, 250.0) / 1000.0)
    last_frame = now
  }
}
