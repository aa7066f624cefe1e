// Hearing what the page plays.
import test_tabs { BrowserTab, wait }
import ../speaker { Sound, Speaker }
import ../tones { note_name }

pub data FakeSpeaker {}

pub FakeSpeaker is Speaker {
  fn wake(self) {}

  fn is_ready(self) -> Bool { true }

  fn play(self, _sound: Sound) {}
}

pub fn sounds_heard() -> List<Sound> { Speaker.play.calls.map(call => call.args.sound) }

// How far up each tone is from the one before it.
pub fn semitones_climbed(sounds: [Sound]) -> List<Int> {
  notes = sounds.filter_map(sound => if sound.voice is :tone(note, _) { some(note) } else { none })
  List.filled_by(max(notes.size - 1, 0), i => (notes[i + 1] - notes[i]).floor_mod(12))
}

fn note_in(sound: Sound) -> Str {
  if sound.voice is :tone(note, _) { note_name(note) } else { "thud" }
}

pub fn notes_heard() -> Text { sounds_heard().map(sound => "{note_in(sound)}").join(" ") }

pub const first_climb_tune = "D 2.30 1.0, E 4.60 1.0, G 6.76 1.0, A 9.09 1.0, B 11.48 1.0, "
  + "A 13.80 0.3, B 15.64 0.3, C♯ 17.54 0.3, E♭ 19.52 0.3, F 21.55 0.3, G 23.62 0.3"

// At 1×, the stair has 1.5 seconds for each of the listener's, and a piece 3.5 beats in each of
// those.
const beats_a_second = 1.5 * 3.5
const beats_in_bar = 12

// Clicks a control, and gives the note, beat and volume of each sound in the next few bars.
pub fn listen(tab: BrowserTab, control: Str, tempo: F64 = 1.0, bars: Int = 3) -> Text {
  wait(400ms)
  earlier = sounds_heard().size
  tab.click(control)

  var heard = List<Text>(), seconds = 0.0
  while beats_a_second * tempo * seconds < F64(bars * beats_in_bar) {
    wait(200ms)
    seconds += 0.2
    for sound in sounds_heard()[earlier + heard.size..] {
      beat = beats_a_second * tempo * (seconds - sound.seconds_late)
      heard.push("{note_in(sound)} {beat.to_fixed(2)} {sound.volume.to_fixed(1)}")
    }
  }

  heard.join(", ")
}
