// What's on the stair: thrown balls, a replay or a piece. frames.stet moves it all on.
import ./aim { opening_throw }
import ./chorus { Chorus }
import ./collection { Find }
import ./flights { Flight, Touch }
import ./hunt { Hunt }
import ./mixing { earlier_volume, followed_volume, part_volume, replay_volume, sound_of }
import ./notebook
import ./performances { Performance }
import ./pieces { Bar, Part, Piece }
import ./playback
import ./speaker { Speaker }
import ./stair { Stair }
import ./throws { Throw }

pub var stair = Stair()
pub var hunt = Hunt()
pub var chorus = Chorus()

pub live playing = @chorus.members.map(member => member.gait)

pub var performance: Performance? = none

// Names may repeat, so the piece that's playing is known by an id.
var performed_id = ""

live bar: Bar? = @performance?.bar()

// This is none unless that piece is playing.
pub fn bar_of(id: Str) -> Bar? {
  if id == @performed_id { @bar } else { none }
}

// Until the first throw, a ball that counts for nothing shows what the stair is for.
pub var demo: Flight? = Flight(opening_throw, Stair().throwing_tread())

pub fn launch(throw: Throw, companions: [Throw] = []) {
  take_over_stair()
  stop_playing()
  @hunt.launch(throw, @stair.throwing_tread(), companions: companions)
}

pub fn launch_handful(throw: Throw) { launch(throw, companions: throw.neighbors()) }

pub fn try_part(part: Part) {
  claim Hunt.try_out(throw: part.throw) called
  claim before Hunt.try_out(_, throw, _) { throw == part.throw }

  take_over_stair()
  stop_playing()
  @hunt.try_out(part.throw, @stair.throwing_tread())
}

pub fn replay(finds: [Find]) {
  take_over_stair()
  @performance = none
  @hunt.stop_following()
  for find in finds { @chorus.join(find, @stair.throwing_tread()) }
}

pub fn toggle_replay(find: Find) {
  if @chorus.has(find.gait) { @chorus.remove(find.gait) } else { replay([find]) }
}

pub fn perform(id: Str, piece: Piece) {
  take_over_stair()
  stop_playing()
  @hunt.stop_following()
  @performance = Performance(piece)
  @performed_id = id
}

// A piece from a link gets a new id when it's kept, and may be playing then.
pub fn carry_over(id: Str, new_id: Str) {
  if id == @performed_id { @performed_id = new_id }
}

pub fn stop_piece(id: Str) {
  if id == @performed_id { @performance = none }
}

// Ends a replay or a piece.
pub fn stop_playing() {
  @chorus = Chorus()
  @performance = none
}

pub fn clear() {
  stop_playing()
  @hunt = Hunt()
}

// Whatever the listener starts takes the demo's place, and ends a pause.
fn take_over_stair() {
  @demo = none
  playback.resume()
}

pub fn advance(seconds: F64) {
  @stair.advance(seconds)
  if edit @demo is some(flight) {
    for touch in flight.advance(seconds) { @stair.strike(touch.tread) }
  }

  touches = @chorus.advance(seconds)
  ring(touches, replay_volume(@chorus.members.size))
  advance_performance(seconds)

  news = @hunt.advance(seconds)
  ring(news.other_touches, earlier_volume(@hunt.others_in_view().size))
  ring(news.followed_touches, followed_volume)
  for throw in news.decided { notebook.record(throw) }
}

fn advance_performance(seconds: F64) {
  var current = @performance.take() else return
  for landing in current.advance(seconds) {
    ring([current.touch_of(landing)], part_volume(current.piece, landing.loudness))
  }

  if current.bar() is not none { @performance = current }
}

fn ring(touches: [Touch], volume: F64) {
  for touch in touches {
    if not touch.is_stumble { @stair.strike(touch.tread) }
    if not playback.is_muted {
      Speaker.play(sound_of(touch, volume, @stair.camera, playback.tempo.rate))
    }
  }
}
