// How loud each ball is, and what its touch sounds like.
import ./flights { Touch }
import ./perspective { Camera }
import ./pieces { Loudness, Piece }
import ./speaker { Sound }
import ./tones { note_of }

// The ball that the page follows sets the scale for the rest.
pub const followed_volume = 1.0

// However many balls are replayed, together they're about as loud as one.
pub fn replay_volume(balls: Int) -> F64 { 1.0 / F64(max(balls, 1)).sqrt() }

// Earlier throws share a volume in the same way, softly behind the latest.
pub fn earlier_volume(balls: Int) -> F64 { 0.3 * replay_volume(balls) }

// Parts in unison add up exactly, so with a replayed ball's share, eight of them would clip.
pub fn part_volume(piece: Piece, loudness: Loudness) -> F64 {
  share = 1.0 / F64(piece.most_at_once())
  loudness.volume * share
}

// `rate` is how many of the stair's seconds pass in one of the listener's.
pub fn sound_of(touch: Touch, volume: F64, camera: Camera, rate: F64) -> Sound {
  Sound {
    voice: if touch.is_stumble { :thud } else { :tone(note_of(touch.tread), touch.ball) },
    volume,
    pan: 0.6 * camera.sideways(F64(touch.tread) + 0.5),
    seconds_late: touch.seconds_ago / rate,
  }
}
