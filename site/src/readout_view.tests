import test_tabs { css, wait }
import ./driving/listening { FakeSpeaker }
import ./driving/opening { open_page }
import ./driving/throwing { make_throw, readout }
import ./samples { canter, trip }
import ./speaker { Speaker }
import ./throws { Throw }

with test_tabs, Speaker = FakeSpeaker {}

// At the usual tempo, the canter's 27th jump ends after 12.2 seconds, and its 26th after 11.7.
test "the repeats are counted up, and the gait is named at the eighth" {
  tab = open_page()
  make_throw(tab, canter)
  expect readout(tab) == ["Listening for a gait…", "Nothing is repeating yet."]
  wait(11.9s)
  expect readout(tab) == ["Listening for a gait…", "2·2·3 has come round 7 times of 8."]
  expect tab.count(css(".pips .lit")) == 7
  wait(600ms)
  expect readout(tab)
    == ["Canter: short, short, long", "2·2·3 came round eight times, and it will never stop."]
  expect tab.count(css(".pips .lit")) == 8
  expect tab.texts(css(".jumps li")).join("") == "222" + "223".repeat(8)
}

test "a stumble says what went wrong, and the next throw starts afresh" {
  tab = open_page()
  make_throw(tab, trip)
  wait(4s)
  expect readout(tab) == ["Tripped on a riser after 3 jumps", "Most throws stumble. Try another."]
  expect tab.texts(css(".jumps li")) == ["2", "2", "2"]
  make_throw(tab, Throw { ball: :rubber, push: 1, lift: 1 })
  wait(1s)
  expect readout(tab)[0] == "Tripped on a riser straight away"
  expect tab.count(css(".jumps li")) == 0
  make_throw(tab, Throw { ball: :rubber, push: 1, lift: 30 })
  wait(6s)
  expect readout(tab)
    == ["Tripped on a riser after 10 jumps", "That was a long run. Try a throw close by."]
}

test "a ball that stalls says so, with its one jump or its two, and only leaves a dot" {
  tab = open_page()
  for (lift, jumps) in [(2, "1 jump"), (11, "2 jumps")] {
    make_throw(tab, Throw { ball: :wood, push: 1, lift })
    wait(4s)
    expect readout(tab)
      == ["Stalled on one tread after {jumps}", "Most throws stumble. Try another."]
  }

  expect tab.count(css(".map .stumbled")) == 2 and tab.count(css(".map .settled")) == 0
  expect tab.texts(css("#collection-title")) == ["Collection 0 of 21"]
}

test "after a long approach, the jumps that show are the eight repeats" {
  tab = open_page()
  make_throw(tab, Throw { ball: :rubber, push: 5, lift: 28 })
  wait(30s)
  expect readout(tab)[0] == "Shuffle: short, long, short, long, long"
  expect tab.texts(css(".jumps li")).join("") == "21212".repeat(8)
}
