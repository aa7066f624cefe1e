// The listener's settings for tempo, pausing and sound.
import ./waking { wake_speaker }

// `rate` is how many of the stair's seconds pass in one of the listener's.
pub table Tempo | label: Str | rate: F64 {
  slow          | "½×"       | 0.75
  usual         | "1×"       | 1.5
  brisk         | "2×"       | 3.0
  hurried       | "4×"       | 6.0
}

pub var tempo = Tempo.usual
pub var is_paused = Window.matches_media("(prefers-reduced-motion: reduce)")
pub var is_muted = false

pub fn next_tempo() { @tempo = Tempo.all[(Int(@tempo) + 1) % Tempo.all.size] }

pub fn resume() {
  wake_speaker()
  @is_paused = false
}

pub fn toggle_pause() {
  wake_speaker()
  @is_paused = not @is_paused
}

pub fn toggle_mute() {
  wake_speaker()
  @is_muted = not @is_muted
}
