import test_tabs { css, open_blank_tab, wait }
import ./driving/listening { FakeSpeaker, sounds_heard }
import ./driving/opening { open_page }
import ./driving/throwing { make_throw, readout, set_tempo }
import ./samples { canter, walk }
import ./speaker { Speaker }

with test_tabs, Speaker = FakeSpeaker {}

test "four times the tempo gives the same gait in a quarter of the time" {
  tab = open_page()
  set_tempo(tab, 4.0)
  make_throw(tab, canter)
  wait(2.8s)
  expect readout(tab)[0] == "Listening for a gait…"
  wait(0.6s)
  expect readout(tab)[0] == "Canter: short, short, long"
}

test "a ball waits while the page is paused or hidden" {
  tab = open_page()
  make_throw(tab, walk)
  tab.click("Pause")
  wait(20s)
  tab.click("Resume")
  tab.hide()
  wait(20s)
  expect sounds_heard().is_empty()
  tab.show()
  wait(4s)
  expect readout(tab)[0] == "Listening for a gait…"
  wait(2s)
  expect readout(tab)[0] == "Walk: even"
}

test "the hunt goes on in silence while it's muted" {
  tab = open_page()
  tab.click("Mute")
  make_throw(tab, walk)
  wait(6s)
  expect readout(tab)[0] == "Walk: even" and sounds_heard().is_empty()
  tab.click("Unmute")
  wait(1s)
  expect not sounds_heard().is_empty()
}

test "notes are still shown while the page is muted" {
  tab = open_page()
  tab.click("Mute")
  make_throw(tab, canter)
  wait(1s)
  expect tab.texts(css(".octaves")) == ["D in eight octaves"]
}

test "for someone who prefers less motion, nothing moves until they throw" {
  tab = open_blank_tab()
  tab.set_reduced_motion(true)
  tab.visit("/")
  before = tab.attribute(css(".ball .body"), "cx")
  wait(300ms)
  expect tab.attribute(css(".ball .body"), "cx") == before
  tab.click("Throw")
  wait(300ms)
  expect tab.attribute(css(".ball .body"), "cx") != before
}
