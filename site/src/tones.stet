// Shepard tones. A tread sounds its note in every octave at once, loudest in the middle. As the
// notes rise, the top octave fades out while a new one fades in below, so after a full turn of the
// stair the sound is back where it began.
import math { pi }
import ./gait { Jump }

// The stair has one tread for each semitone.
pub const tread_count = 12
pub const octave_count = 8

const lowest_hertz = 32.703
const note_names = ["C", "C♯", "D", "E♭", "E", "F", "F♯", "G", "A♭", "A", "B♭", "B"]

pub type Note = Int where 0 <= it < tread_count

// Treads are counted without end, as a ball climbs them.
pub fn note_of(tread: Int) -> Note { tread.floor_mod(tread_count) }

pub fn note_name(note: Note) -> Str { note_names[note] }

// The ear takes the shorter way round from one note to the next, and after any jump that's upward.
pub proof fn every_jump_is_heard_to_rise(tread: i32, jump: Jump) {
  up = (note_of(tread + jump) - note_of(tread)).floor_mod(12)
  claim up == jump and 0 < up < 12 - up
}

// One sine wave of a tone. `height` runs from 0 at the bottom of the range to 1 at the top.
pub data Partial { hertz: F64, height: F64, loudness: F64 }

// From the lowest up.
pub fn partials(note: Note) -> List<Partial> {
  List.filled_by(octave_count, octave => {
    octaves_up = F64(octave) + F64(note) / F64(tread_count)
    height = octaves_up / F64(octave_count)
    Partial { hertz: lowest_hertz * 2.0.pow(octaves_up), height, loudness: loudness_at(height) }
  })
}

// This bell is silent at both ends, and gives every note the same total power.
pub fn loudness_at(height: F64) -> F64 { (pi * height).sin().pow(4.0) }
