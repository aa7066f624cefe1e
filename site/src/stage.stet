// The state of everything that moves, and the clock that moves it.
import ./aim { opening_throw }
import ./chorus { Chorus }
import ./collection { Find }
import ./flights { Flight, Touch }
import ./hunt { Hunt }
import ./mixing { earlier_volume, followed_volume, part_volume, replay_volume, sound_of }
import ./notebook
import ./performances { Performance }
import ./pieces { Bar, Part, Piece }
import ./speaker { Speaker }
import ./stair { Stair }
import ./throws { Throw }

// `rate` is how many of the stair's seconds pass in one of the listener's.
pub table Tempo | label: Str | rate: F64 {
  slow          | "½×"       | 0.75
  usual         | "1×"       | 1.5
  brisk         | "2×"       | 3.0
  hurried       | "4×"       | 6.0
}

pub var tempo = Tempo.usual
pub var is_paused = Window.matches_media("(prefers-reduced-motion: reduce)")
pub var is_muted = false

pub var stair = Stair()
pub var hunt = Hunt()
pub var chorus = Chorus()

pub live playing = @chorus.members.map(member => member.gait)

pub var performance: Performance? = none

// Names may repeat, so the piece that's playing is known by an id.
var performed_id = ""

live bar: Bar? = @performance?.bar()

// This is none unless that piece is playing.
pub fn bar_of(id: Str) -> Bar? {
  if id == @performed_id { @bar } else { none }
}

// Until the first throw, a ball that counts for nothing shows what the stair is for.
pub var demo: Flight? = Flight(opening_throw, Stair().throwing_tread())

pub fn launch(throw: Throw, companions: [Throw] = []) {
  begin()
  stop_playing()
  @hunt.launch(throw, @stair.throwing_tread(), companions: companions)
}

pub fn launch_handful(throw: Throw) { launch(throw, companions: throw.neighbors()) }

pub fn try_part(part: Part) {
  claim Hunt.try_out(throw: part.throw) called
  claim before Hunt.try_out(_, throw, _) { throw == part.throw }

  begin()
  stop_playing()
  @hunt.try_out(part.throw, @stair.throwing_tread())
}

pub fn replay(finds: [Find]) {
  begin()
  @performance = none
  @hunt.stop_following()
  for find in finds { @chorus.join(find, @stair.throwing_tread()) }
}

pub fn toggle_replay(find: Find) {
  if @chorus.has(find.gait) { @chorus.remove(find.gait) } else { replay([find]) }
}

pub fn perform(id: Str, piece: Piece) {
  begin()
  stop_playing()
  @hunt.stop_following()
  @performance = Performance(piece)
  @performed_id = id
}

// A piece from a link gets a new id when it's kept, and may be playing then.
pub fn carry_over(id: Str, new_id: Str) {
  if id == @performed_id { @performed_id = new_id }
}

pub fn stop_piece(id: Str) {
  if id == @performed_id { @performance = none }
}

// Ends a replay or a piece.
pub fn stop_playing() {
  @chorus = Chorus()
  @performance = none
}

pub fn clear() {
  stop_playing()
  @hunt = Hunt()
}

fn begin() {
  wake_speaker()
  @demo = none
  @is_paused = false
}

pub fn next_tempo() { @tempo = Tempo.all[(Int(@tempo) + 1) % Tempo.all.size] }

pub fn toggle_pause() {
  wake_speaker()
  @is_paused = not @is_paused
}

pub fn toggle_mute() {
  wake_speaker()
  @is_muted = not @is_muted
}

// With the frames that follow it, this makes a visit's first sound up to half a second late.
const longest_wait = 450ms

var is_speaker_woken = false

fn wake_speaker() {
  if not @is_speaker_woken and not Speaker.is_ready() { wait_for_speaker() }
  @is_speaker_woken = true
  Speaker.wake()
}

// The stair stands still while the speaker is first set up. If it made up that time, the notes that
// were due would all come at once. If the browser gives no sound, it goes on in silence.
action wait_for_speaker() {
  skip if running

  deadline = Clock.monotonic() + longest_wait
  loop {
    // At least one frame has to pass, since the next may bear a time from before the setting up.
    _ = await Window.next_frame()
    if Speaker.is_ready() or Clock.monotonic() >= deadline { return }
  }
}

task animate {
  run while not @is_paused and not wait_for_speaker.running

  var last_frame = await Window.next_frame()
  loop {
    now = await Window.next_frame()

    // A hidden tab gets no frames, and picks up where it left off.
    advance(@tempo.rate * min(now - last_frame, 250.0) / 1000.0)
    last_frame = now
  }
}

fn advance(seconds: F64) {
  @stair.advance(seconds)
  if edit @demo is some(flight) {
    for touch in flight.advance(seconds) { @stair.strike(touch.tread) }
  }

  touches = @chorus.advance(seconds)
  ring(touches, replay_volume(@chorus.members.size))
  advance_performance(seconds)

  news = @hunt.advance(seconds)
  ring(news.other_touches, earlier_volume(@hunt.others_in_view().size))
  ring(news.followed_touches, followed_volume)
  for throw in news.decided { notebook.record(throw) }
}

fn advance_performance(seconds: F64) {
  var current = @performance.take() else return
  for landing in current.advance(seconds) {
    ring([current.touch_of(landing)], part_volume(current.piece, landing.loudness))
  }

  if current.bar() is not none { @performance = current }
}

fn ring(touches: [Touch], volume: F64) {
  for touch in touches {
    if not touch.is_stumble { @stair.strike(touch.tread) }
    if not @is_muted {
      Speaker.play(sound_of(touch, volume, @stair.camera, @tempo.rate))
    }
  }
}
