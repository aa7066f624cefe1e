import test_tabs { css, wait }
import ./collection { Collection }
import ./driving/listening { FakeSpeaker, semitones_climbed, sounds_heard }
import ./driving/opening { open_page, open_page_with }
import ./driving/throwing { make_throw, readout, set_tempo, tempos }
import ./samples { canter, trip, walk, walk_landings }
import ./throws { Ball, all_throws }
import ./tones { note_name }

with test_tabs, Speaker = FakeSpeaker {}

test "the page is silent until a throw, and then each tread that's hit is heard" {
  tab = open_page()
  wait(3s)
  expect sounds_heard().is_empty()
  make_throw(tab, canter)
  wait(6s)
  expect Speaker.wake.calls.size == 1
  expect semitones_climbed(sounds_heard())[..9] == [2, 2, 2, 2, 3, 2, 2, 3, 2]
}

test "a stumble ends with one thud" {
  tab = open_page()
  make_throw(tab, trip)
  wait(6s)
  expect sounds_heard().map(sound => sound.voice == :thud) == [false, false, false, true]
}

test "an earlier ball is heard softly behind the latest" {
  tab = open_page()
  make_throw(tab, canter)
  make_throw(tab, walk)
  wait(6s)
  expect semitones_climbed(sounds_heard().filter(it => it.volume == 1.0))[..5] == [1, 2, 2, 2, 2]
  expect semitones_climbed(sounds_heard().filter(it => it.volume < 0.5))[..5] == [2, 2, 2, 2, 3]
}

test "a collected gait is heard again as it was first thrown" {
  tab = open_page_with([walk, canter])
  tab.click("Play Canter")
  wait(7s)
  expect readout(tab) == ["Replaying 1 gait", "Canter"]
  expect semitones_climbed(sounds_heard())[..9] == [2, 2, 2, 2, 3, 2, 2, 3, 2]
}

test "gaits join and leave the replay, until it's stopped" {
  tab = open_page_with([walk, canter])
  tab.click("Play Canter")
  tab.click("Play all")
  wait(2s)
  expect readout(tab) == ["Replaying 2 gaits", "Canter, Walk"]
  expect tab.count(css(".ball")) == 2 and tab.is_disabled("Play all")
  tab.click("Play Canter")
  expect tab.texts(css(".playing h3")) == ["Walk 2"]
  tab.click("Stop")
  heard = sounds_heard().size
  wait(3s)
  expect sounds_heard().size == heard and tab.count(css(".ball")) == 0
}

test "a throw ends a replay, but a replay doesn't cost a ball its verdict" {
  tab = open_page_with([walk])
  tab.click("Play all")
  make_throw(tab, canter)
  expect tab.is_disabled("Stop")
  tab.click("Play all")
  wait(15s)
  expect tab.count(css(".finds li")) == 2 and tab.count(css(".ball")) == 1
}

test "the note that's heard is the one that's shown" {
  tab = open_page()
  make_throw(tab, trip)
  wait(6s)
  :tone(note, ball) = sounds_heard()[2].voice else panic("the third landing is a tone")
  expect tab.texts(css(".octaves")) == ["{note_name(note)} in eight octaves"] and ball == :rubber
}

test "a replayed ball has the color of its card from the start" {
  tab = open_page_with([canter])
  tab.click("Play Canter")
  hue = tab.attribute(css(".finds .gait"), "style")
  expect hue is not none and tab.attribute(css(".ball.gait"), "style") == hue
}

// When each landing was, going by the frame that played it and how late it said it was.
fn landing_times(frames: Int) -> List<F64> {
  var times = List<F64>()
  for frame in 0..frames {
    wait(200ms)
    for sound in sounds_heard()[times.size..] {
      expect 0.0 <= sound.seconds_late <= 0.2
      times.push(0.2 * F64(frame) - sound.seconds_late)
    }
  }

  times
}

test "notes keep the ball's rhythm and not the frames', at every tempo, thrown or replayed" {
  tab = open_page_with([walk])
  tempo = tempos[each(0..4)]
  set_tempo(tab, tempo)
  is_replay = each(false, true)
  if is_replay { tab.click("Play Walk") } else { make_throw(tab, walk) }

  // This ball climbs 2.75 treads in each of its own seconds, and a replay climbs 3.5.
  rate = 1.5 * tempo * if is_replay { 3.5 / 2.75 } else { 1.0 }
  times = landing_times(20)
  for i in 1..4 {
    expect (times[i] - times[0] - (walk_landings[i] - walk_landings[0]) / rate).abs() < 0.0001
  }
}

test "replayed balls share the power of one" {
  (balls, volume) = each((1, 1.0), (4, 0.5), (16, 0.25))
  tab = open_page_with(Collection(all_throws()).finds[..balls].map(find => find.throw))
  tab.click("Play all")
  wait(1s)
  expect sounds_heard().size >= balls and sounds_heard().all(sound => sound.volume == volume)
}

test "earlier balls share three tenths of the latest one's volume" {
  tab = open_page()
  for _ in 0..5 { tab.click("Throw") }
  wait(1s)
  expect sounds_heard()[..5].map(sound => sound.volume) == [0.15, 0.15, 0.15, 0.15, 1.0]
}

test "each ball is heard in its own voice" {
  ball = each(Ball.wood, Ball.rubber, Ball.glass)
  make_throw(open_page(), Throw { ..canter, ball })
  wait(1s)
  expect sounds_heard()[0].voice == :tone(0, ball)
}

test "each control that can start a sound wakes the speaker" {
  tab = open_page_with([walk])
  expect Speaker.wake.calls.size == 0
  tab.click(each("Throw a handful", "Play Walk", "Play all", "Pause", "Mute"))
  expect Speaker.wake.calls.size == 1
}

// Only this throw settles into Vault.
test "a gait on its way isn't lost to the handfuls that follow it" {
  tab = open_page()
  make_throw(tab, Throw { ball: :rubber, push: 39, lift: 27 })
  for push in 2..=23 by 3 {
    wait(500ms)
    tab.type("Push", "{push}")
    tab.click("Throw a handful")
  }

  wait(200ms)
  expect tab.count(css(".ball")) == 41
  wait(20s)
  expect tab.has_text(css(".finds"), "Vault")
}
