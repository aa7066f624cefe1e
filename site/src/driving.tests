// Steps that the page tests share.
import json
import test_tabs { BrowserTab, css, open_tab, wait }
import ./gait { spell }
import ./pieces { Piece }
import ./speaker { Sound, Speaker }
import ./throws { Throw }
import ./tones { note_name }
import ./trials { Trial }

// Few frames make long waits quick, and change nothing that happens.
pub fn open_page() -> BrowserTab {
  tab = open_tab("/")
  tab.set_frame_rate(5)
  tab
}

pub fn notebook_text(kept: List<Throw>, tried: List<Throw>) -> Text {
  json.fill(`{"kept":?,"tried":?}`, kept, tried)
}

// The page of someone who has already made these throws.
pub fn open_page_with(throws: List<Throw>) -> BrowserTab {
  tab = open_page()
  tab.store(:local, "notebook", notebook_text(throws, throws))
  tab
}

pub fn make_throw(tab: BrowserTab, throw: Throw) {
  tab.click(throw.ball.label)
  tab.type("Push", "{throw.push}")
  tab.type("Lift", "{throw.lift}")
  tab.click("Throw")
}

// The page of someone who has really made these throws, so that each has its spare too.
pub fn open_page_after(throws: List<Throw>) -> BrowserTab {
  tab = open_page()
  hurry(tab)
  for throw in throws { make_throw(tab, throw) }
  wait(4s)
  tab.reload()
  tab
}

pub fn hurry(tab: BrowserTab) {
  tab.click("Tempo 1×")
  tab.click("Tempo 2×")
}

// The saved notes, and then the spares that there are for these throws and their gaits.
pub fn saved_collection(tab: BrowserTab, throws: List<Throw>) -> List<Text> {
  gaits = throws.filter_map(throw => Trial(throw).gait())
  keys = throws.map(throw => throw.label()) + gaits.map(gait => spell(gait.jumps))
  spares = keys.filter_map(key => tab.stored_file("spares/{key}")?.text())
  if tab.stored(:local, "notebook") is some(notes) { [notes] + spares } else { spares }
}

pub fn begin_piece(tab: BrowserTab, name: Str, bars: Int) {
  tab.click("New piece")
  tab.type("Name", name)
  tab.type("Bars", "{bars}")
  tab.press("enter")
}

// The collection has to have Canter and Walk.
pub fn compose_first_climb(tab: BrowserTab) {
  begin_piece(tab, "First climb", 2)
  for (part, gait, note, loudness, rest) in [
    (1, "Canter", "C", "Loud", 2), (2, "Walk", "G", "Soft", 1),
  ] {
    tab.click("Add a part")
    tab.type("Gait of part {part}", gait)
    tab.type("Note of part {part}", note)
    tab.type("Loudness of part {part}", loudness)
    tab.click("Part {part}, bar {rest}")
  }
}

pub fn bars_of(tab: BrowserTab, part: Int) -> List<Int> {
  List
    .filled_by(tab.count(css(".score thead th")) - 1, i => i + 1)
    .filter(bar => tab.attribute("Part {part}, bar {bar}", "aria-pressed") == "true")
}

pub fn throws_shown(tab: BrowserTab) -> List<Text> { tab.texts(css(".parts .throw")) }

// As if another tab had saved it.
pub fn put_on_shelf(tab: BrowserTab, piece: Piece) {
  tab.store_file("pieces/{piece.name}", json.encode(piece).bytes)
}

// What's saved of a piece that was put on the shelf.
pub fn saved_text(tab: BrowserTab, name: Str) -> Text? { tab.stored_file("pieces/{name}")?.text() }

pub fn listed(tab: BrowserTab) -> List<Text> { tab.texts(css(".pieces .title")) }

pub fn readout(tab: BrowserTab) -> List<Text> { tab.texts(css(".readout h2, .readout p")) }

pub data FakeSpeaker {}

pub FakeSpeaker is Speaker {
  fn wake(self) {}

  fn is_ready(self) -> Bool { true }

  fn play(self, _sound: Sound) {}
}

pub fn sounds_heard() -> List<Sound> { Speaker.play.calls.map(call => call.args.sound) }

// How far up each tone is from the one before it.
pub fn semitones_climbed(sounds: [Sound]) -> List<Int> {
  notes = sounds.filter_map(sound => if sound.voice is :tone(note, _) { some(note) } else { none })
  List.filled_by(max(notes.size - 1, 0), i => (notes[i + 1] - notes[i]).floor_mod(12))
}

fn note_in(sound: Sound) -> Str {
  if sound.voice is :tone(note, _) { note_name(note) } else { "thud" }
}

pub fn notes_heard() -> Text { sounds_heard().map(sound => "{note_in(sound)}").join(" ") }

pub const first_climb_tune = "D 2.30 1.0, E 4.60 1.0, G 6.76 1.0, A 9.09 1.0, B 11.48 1.0, "
  + "A 13.80 0.3, B 15.64 0.3, C♯ 17.54 0.3, E♭ 19.52 0.3, F 21.55 0.3, G 23.62 0.3"

// Clicks a control, and gives the note, beat and volume of each sound in the next three bars.
pub fn listen(tab: BrowserTab, control: Str, tempo: F64 = 1.0) -> Text {
  wait(400ms)
  earlier = sounds_heard().size
  tab.click(control)

  var heard = List<Text>(), seconds = 0.0
  while 5.25 * tempo * seconds < 36.0 {
    wait(200ms)
    seconds += 0.2
    for sound in sounds_heard()[earlier + heard.size..] {
      beat = 5.25 * tempo * (seconds - sound.seconds_late)
      heard.push("{note_in(sound)} {beat.to_fixed(2)} {sound.volume.to_fixed(1)}")
    }
  }

  heard.join(", ")
}
