// What's on the stair: thrown balls, a replay or a piece. frames.stet moves it all on.
import ./aim { opening_throw }
import ./chorus { Chorus }
import ./collection { Find }
import ./flights { Flight, Touch }
import ./hunt { Hunt }
import ./mixing { earlier_volume, followed_volume, part_volume, replay_volume, sound_of }
import ./notebook
import ./performances { Origin, Performance }
import ./pieces { Bar, Part, Piece }
import ./playback
import ./speaker { Speaker }
import ./stair { Stair }
import ./throws { Throw }

pub var stair = Stair()
pub var hunt = Hunt()

// A replay and a piece never play together.
pub var chorus = Chorus()
pub var performance: Performance? = none

pub live replayed_gaits = @chorus.members.map(member => member.gait)
pub live is_playing = not @replayed_gaits.is_empty() or @performance is not none

// These change far less often than the performance, so they keep a grid from being drawn each
// frame.
live playing_from: Origin? = @performance?.origin
live bar: Bar? = @performance?.bar()

// This is none unless that piece is playing.
pub fn bar_of(origin: Origin) -> Bar? {
  if @playing_from == origin { @bar } else { none }
}

// Until the first throw, a ball that counts for nothing shows what the stair is for.
pub var demo: Flight? = Flight(opening_throw, Stair().throwing_tread())

pub fn launch(throw: Throw, companions: [Throw] = []) {
  take_over_stair()
  stop_playing()
  @hunt.launch(throw, @stair.throwing_tread(), companions: companions)
}

pub fn launch_handful(throw: Throw) { launch(throw, companions: throw.neighbors()) }

pub fn try_part(part: Part) {
  claim Hunt.try_part(throw: part.throw) called
  claim before Hunt.try_part(_, throw, _) { throw == part.throw }

  take_over_stair()
  stop_playing()
  @hunt.try_part(part.throw, @stair.throwing_tread())
}

pub fn replay(finds: [Find]) {
  take_over_stair()
  @performance = none
  @hunt.stop_following()
  for find in finds { @chorus.join(find, @stair.throwing_tread()) }
}

pub fn toggle_replay(find: Find) {
  if @chorus.has(find.gait) { @chorus.remove(find.gait) } else { replay([find]) }
}

pub fn perform(origin: Origin, piece: Piece) {
  take_over_stair()
  stop_playing()
  @hunt.stop_following()
  @performance = Performance(origin, piece)
}

// A link's piece may be playing as it's kept, and then plays on from the shelf.
pub fn carry_over(from: Origin, to: Origin) {
  if edit @performance is some(current) and current.origin == from { current.origin = to }
}

pub fn stop_piece(origin: Origin) {
  if @playing_from == origin { @performance = none }
}

// Ends a replay or a piece.
pub fn stop_playing() {
  @chorus = Chorus()
  @performance = none
}

pub fn clear() {
  stop_playing()
  @hunt = Hunt()
}

// Whatever the listener starts takes the demo's place, and ends a pause.
fn take_over_stair() {
  @demo = none
  playback.resume()
}

pub fn advance(seconds: F64) {
  @stair.advance(seconds)
  if edit @demo is some(flight) {
    for touch in flight.advance(seconds) { @stair.strike(touch.tread) }
  }

  touches = @chorus.advance(seconds)
  ring(touches, replay_volume(@chorus.members.size))
  advance_performance(seconds)

  news = @hunt.advance(seconds)
  ring(news.other_touches, earlier_volume(@hunt.others_in_view().size))
  ring(news.followed_touches, followed_volume)
  for throw in news.decided { notebook.record(throw) }
}

fn advance_performance(seconds: F64) {
  var current = @performance.take() else return
  for landing in current.advance(seconds) {
    ring([current.touch_of(landing)], part_volume(current.piece, landing.loudness))
  }

  if current.bar() is not none { @performance = current }
}

fn ring(touches: [Touch], volume: F64) {
  for touch in touches {
    if not touch.is_stumble { @stair.strike(touch.tread) }
    if not playback.is_muted {
      Speaker.play(sound_of(touch, volume, @stair.camera, playback.tempo.rate))
    }
  }
}
