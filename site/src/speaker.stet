// The way out for sound. It's a port so that tests can listen in.
import ./throws { Ball }
import ./tones { Note }

pub type Voice = tone(note: Note, ball: Ball) | thud

// `pan` is from -1 on the left to 1 on the right. `seconds_late` is how long ago the ball landed,
// which was at some time between two frames.
pub data Sound { voice: Voice, volume: F64, pan: F64, seconds_late: F64 }

pub port Speaker {
  // Call this from a click or a key press, since a browser allows no sound before one.
  wake()

  // Whether a sound that's played now would be heard on time.
  is_ready() -> Bool
  play(sound: Sound)
}
