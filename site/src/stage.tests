import test_tabs { wait }
import ./driving { FakeSpeaker, make_throw, open_page, semitones_climbed, sounds_heard }
import ./samples { canter, trip, walk }

with test_tabs, Speaker = FakeSpeaker {}

test "the page is silent until a throw, and then each tread that's hit is heard" {
  tab = open_page()
  wait(3s)
  expect sounds_heard().is_empty()
  make_throw(tab, canter)
  wait(6s)
  expect Speaker.wake.calls.size == 1
  expect semitones_climbed(sounds_heard())[..9] == [2, 2, 2, 2, 3, 2, 2, 3, 2]
}

test "a stumble ends with one thud" {
  tab = open_page()
  make_throw(tab, trip)
  wait(6s)
  expect sounds_heard().map(sound => sound.voice == :thud) == [false, false, false, true]
}

test "an earlier ball is heard softly behind the latest" {
  tab = open_page()
  make_throw(tab, canter)
  make_throw(tab, walk)
  wait(6s)
  expect semitones_climbed(sounds_heard().filter(it => it.volume == 1.0))[..5] == [1, 2, 2, 2, 2]
  expect semitones_climbed(sounds_heard().filter(it => it.volume < 0.5))[..5] == [2, 2, 2, 2, 3]
}
