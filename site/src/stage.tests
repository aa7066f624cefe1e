import test_tabs { css, wait }
import ./driving {
  FakeSpeaker, make_throw, open_page, open_page_with, readout, semitones_climbed, sounds_heard,
}
import ./samples { canter, trip, walk }
import ./tones { note_name }

with test_tabs, Speaker = FakeSpeaker {}

test "the page is silent until a throw, and then each tread that's hit is heard" {
  tab = open_page()
  wait(3s)
  expect sounds_heard().is_empty()
  make_throw(tab, canter)
  wait(6s)
  expect Speaker.wake.calls.size == 1
  expect semitones_climbed(sounds_heard())[..9] == [2, 2, 2, 2, 3, 2, 2, 3, 2]
}

test "a stumble ends with one thud" {
  tab = open_page()
  make_throw(tab, trip)
  wait(6s)
  expect sounds_heard().map(sound => sound.voice == :thud) == [false, false, false, true]
}

test "an earlier ball is heard softly behind the latest" {
  tab = open_page()
  make_throw(tab, canter)
  make_throw(tab, walk)
  wait(6s)
  expect semitones_climbed(sounds_heard().filter(it => it.volume == 1.0))[..5] == [1, 2, 2, 2, 2]
  expect semitones_climbed(sounds_heard().filter(it => it.volume < 0.5))[..5] == [2, 2, 2, 2, 3]
}

test "a collected gait is heard again as it was first thrown" {
  tab = open_page_with([walk, canter])
  tab.click("Play Canter")
  wait(7s)
  expect readout(tab) == ["Replaying 1 gait", "Canter"]
  expect semitones_climbed(sounds_heard())[..9] == [2, 2, 2, 2, 3, 2, 2, 3, 2]
}

test "gaits join and leave the replay, until it's stopped" {
  tab = open_page_with([walk, canter])
  tab.click("Play Canter")
  tab.click("Play all")
  wait(2s)
  expect readout(tab) == ["Replaying 2 gaits", "Canter, Walk"]
  expect tab.count(css(".ball")) == 2 and tab.is_disabled("Play all")
  tab.click("Play Canter")
  expect tab.texts(css(".playing h3")) == ["Walk 2"]
  tab.click("Stop")
  heard = sounds_heard().size
  wait(3s)
  expect sounds_heard().size == heard and tab.count(css(".ball")) == 0
}

test "a throw ends a replay, but a replay doesn't cost a ball its verdict" {
  tab = open_page_with([walk])
  tab.click("Play all")
  make_throw(tab, canter)
  expect tab.is_disabled("Stop")
  tab.click("Play all")
  wait(15s)
  expect tab.count(css(".finds li")) == 2 and tab.count(css(".ball")) == 1
}

test "the note that's heard is the one that's shown" {
  tab = open_page()
  make_throw(tab, trip)
  wait(6s)
  :tone(note, ball) = sounds_heard()[2].voice else panic("the third landing is a tone")
  expect tab.texts(css(".octaves")) == ["{note_name(note)} in eight octaves"] and ball == :rubber
}

test "a replayed ball has the color of its card from the start" {
  tab = open_page_with([canter])
  tab.click("Play Canter")
  color = tab.attribute(css(".finds li"), "style")
  expect color is not none and tab.attribute(css(".ball"), "style") == color
}
