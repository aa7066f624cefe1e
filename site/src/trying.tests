// Trying one part of a piece by itself.
import json
import test_tabs { BrowserTab, css, wait }
import ./aim { opening_throw }
import ./driving/composing {
  compose_first_climb, edit_first_climb, listed, open_in_editor, throws_shown,
}
import ./driving/listening {
  FakeSpeaker, first_climb_tune, listen, semitones_climbed, sounds_heard,
}
import ./driving/opening { link_to, open_page, open_page_after, open_page_with }
import ./driving/saving { put_on_shelf, saved_collection, saved_text }
import ./driving/throwing { make_throw, readout, set_tempo, tempos }
import ./pieces { Piece }
import ./samples { canter, first_climb, largest_piece, tiptoe, wood_canter, wood_walk }
import ./speaker { Speaker }
import ./throws { Throw }

with test_tabs, Speaker = FakeSpeaker {}

// Opens the piece in the editor, or else by its link.
fn show(tab: BrowserTab, piece: Piece, is_by_link: Bool) {
  if is_by_link { tab.visit(link_to(piece)) } else { open_in_editor(tab, piece) }
}

fn is_aimed_at(tab: BrowserTab, throw: Throw) -> Bool {
  tab.name_of(css(".map")) == "Map of throws, aimed at {throw.label()}"
}

fn jumps_shown(tab: BrowserTab) -> Text { tab.texts(css(".jumps li")).join("") }

// The rubber throw's 26th jump ends after 11.7 seconds, and its 27th after 12.2. This waits for
// whole frames, since `listen` has to start at one.
fn watch_canter(tab: BrowserTab) {
  wait(11.8s)
  expect readout(tab) == ["Listening for a gait…", "2·2·3 has come round 7 times of 8."]
  wait(600ms)
  expect readout(tab)[0] == "Canter: short, short, long" and tab.count(css(".pips .lit")) == 8
  expect jumps_shown(tab) == "222" + "223".repeat(8)
}

test "a part is thrown from the start, is named at its eighth round, and bounces on" {
  tab = compose_first_climb()
  tab.click("Glass")
  tab.click("Try part 1")
  expect is_aimed_at(tab, canter) and Speaker.wake.calls.size == 1
  watch_canter(tab)
  expect sounds_heard().size == 27
  wait(3s)
  expect semitones_climbed(sounds_heard())[26..32] == [2, 2, 3, 2, 2, 3]
}

test "a soft part is as loud as a throw, even if it has no bars" {
  tab = compose_first_climb()
  if each(false, true) { tab.click("Part 2, bar 2") }
  tab.click("Try part 2")
  expect is_aimed_at(tab, wood_walk)
  wait(3.4s)
  expect readout(tab)[0] == "Listening for a gait…"
  wait(400ms)
  expect readout(tab)[0] == "Walk: even"
  expect semitones_climbed(sounds_heard()) == List.filled(7, 2)
  expect sounds_heard().all(sound => sound.volume == 1.0)
}

test "a try sounds just like the link on its card, at every tempo, whatever the part's note" {
  tempo = tempos[each(0..4)]
  heard = ["Try part 2", wood_walk.label()].map(control => {
    tab = edit_first_climb([canter, wood_walk])
    set_tempo(tab, tempo)
    wait(1400ms)
    tune = listen(tab, control)
    tab.close()
    tune
  })

  expect heard[0] == heard[1] and not heard[0].is_empty()
}

test "a try ends a piece, which stays open and plays as it did before" {
  tab = compose_first_climb()
  tab.click("Play First climb")
  wait(1s)
  tab.click("Try part 1")
  expect tab.count(css(".score [aria-current=true]")) == 0 and tab.is_visible("Gait of part 1")

  // Walk's is the only wooden ball.
  watch_canter(tab)
  expect not sounds_heard().any(it => it.voice is :tone(_, :wood))

  // The tried ball fades out behind the first play.
  if each(false, true) { tab.reload() } else { _ = listen(tab, "Play First climb") }
  expect listen(tab, "Play First climb") == first_climb_tune
}

test "a ball that was thrown before a try still gets its verdict" {
  tab = compose_first_climb()
  make_throw(tab, tiptoe)
  tab.click("Try part 1")
  wait(2s)
  expect tab.texts(css(".finds h3")) == ["Walk 2", "Canter 2·2·3"]
  wait(2s)
  expect tab.texts(css(".finds h3")) == ["Tiptoe 1", "Walk 2", "Canter 2·2·3"]
  expect jumps_shown(tab).starts_with("222223")
}

test "a try by keyboard ends a replay and a pause" {
  tab = compose_first_climb()
  tab.click("Play all")
  tab.click("Pause")
  tab.press_in("Remove part 2", "tab")
  tab.press(each("enter", "space"))
  expect tab.is_focused("Try part 2") and tab.is_disabled("Stop") and tab.is_visible("Pause")
  wait(4s)
  expect readout(tab)[0] == "Walk: even" and tab.count(css(".ball")) == 1
}

test "a try goes on unheard while it's muted" {
  tab = compose_first_climb()
  tab.click("Mute")
  tab.click("Try part 2")
  wait(4s)
  expect readout(tab)[0] == "Walk: even" and sounds_heard().is_empty()
}

test "a try makes the part's throw and not the card's, which stays as it was" {
  tab = open_page_after([wood_canter, canter])
  put_on_shelf(tab, first_climb())
  for control in ["Glass", "Edit First climb", "Try part 1"] { tab.click(control) }
  expect is_aimed_at(tab, canter)
  watch_canter(tab)
  expect tab.texts(css(".finds .link")) == [wood_canter.label()]
}

test "trying a gait that's missing names it, but neither gives its throw away nor collects it" {
  tab = open_page()
  show(tab, first_climb(), each(false, true))
  tab.click("Try part 2")
  wait(4s)
  expect readout(tab)[0] == "Walk: even" and is_aimed_at(tab, opening_throw)
  expect throws_shown(tab) == ["not found yet", "not found yet"]
  expect tab.texts(css("#collection-title")) == ["Collection 0 of 21"]
  expect saved_collection(tab, [wood_walk]).is_empty()
}

test "trying someone else's throw of a collected gait aims at it, and only throwing it marks it" {
  tab = open_page_after([wood_canter])
  before = saved_collection(tab, [wood_canter, canter])
  show(tab, first_climb(), each(false, true))
  for control in ["Glass", "Try part 1"] { tab.click(control) }
  watch_canter(tab)
  expect is_aimed_at(tab, canter) and tab.count(css(".map .settled")) == 0
  expect saved_collection(tab, [wood_canter, canter]) == before
  tab.click("Throw")
  watch_canter(tab)
  expect tab.count(css(".map .settled")) == 1
}

test "a tried ball that's left behind carries on, and still collects nothing" {
  tab = open_page()
  show(tab, first_climb(), true)
  tab.click("Try part 2")
  tab.click(each("Try part 1", "Throw", "Play First climb", "Keep"))
  wait(5s)
  expect sounds_heard().count(it => it.voice is :tone(_, :wood)) >= 8
  expect saved_collection(tab, [wood_walk]).is_empty()
}

test "a try follows an edit of the parts" {
  tab = compose_first_climb()
  if each(false, true) { tab.click("Remove part 1") } else { tab.type("Gait of part 1", "Walk") }
  tab.click("Try part 1")
  wait(4s)
  expect is_aimed_at(tab, wood_walk) and readout(tab)[0] == "Walk: even"
}

test "trying every part of the largest piece, over and over, changes nothing that's saved" {
  piece = largest_piece()
  tab = open_page()
  show(tab, piece, false)
  set_tempo(tab, 4.0)
  for turn in 0..48 { tab.click("Try part {turn % 8 + 1}") }
  wait(4s)
  expect readout(tab)[0] == "Canter: short, short, long" and tab.count(css(".ball")) == 1
  expect saved_text(tab, piece.name) == json.encode(piece)
  expect listed(tab).size == 1 and saved_collection(tab, [canter]).is_empty()
}

test "on a phone, each button fits, and tapping one doesn't scroll the page" {
  tab = open_page_with([canter])
  tab.resize(320, 740)
  show(tab, largest_piece(), each(false, true))
  tab.click("Glass")
  tab.focus("Try part 8")
  wait(1s)
  before = tab.bounding_boxes(css(".parts .small"))
  expect before.size == 8 and before.all(box => box.height >= 24.0 and box.x + box.width <= 320.0)
  tab.tap("Try part 8")
  wait(1s)
  expect is_aimed_at(tab, canter) and jumps_shown(tab).starts_with("2")
  expect tab.bounding_boxes(css(".parts .small")) == before
  expect not tab.overflows_horizontally(css("html"))
}
