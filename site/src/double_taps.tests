// Double taps on a part's ×, which need a real layout and so run in Chromium.
import json
import test_tabs { BrowserTab, css, open_blank_tab, wait }
import ./driving/composing { listed, open_in_editor }
import ./driving/listening { FakeSpeaker }
import ./driving/saving { put_on_shelf, saved_text, store_throws }
import ./pieces { Piece }
import ./samples { Sketch, compose, first_climb, wood_walk }
import ./speaker { Speaker }
import ./tones { Note }

with test_tabs, Speaker = FakeSpeaker {}

// A place in the window.
data Spot { x: F64, y: F64 }

fn open_on_phone(piece: Piece, width: Int, height: Int) -> BrowserTab {
  tab = open_blank_tab()
  tab.add_touch_screen()
  tab.resize(width, height)
  store_throws(tab, [wood_walk])
  tab.visit("/")
  tab.set_frame_rate(5)
  open_in_editor(tab, piece)
  tab
}

fn middle_of(tab: BrowserTab, target: Str) -> Spot {
  box = tab.bounding_box(target)
  Spot { x: box.x + box.width / 2.0, y: box.y + box.height / 2.0 }
}

// Brings the target this share of the way down the space below the stair, or as near as it'll go.
fn scroll_to(tab: BrowserTab, target: Str, share: F64, height: Int) -> Spot {
  top = tab.bounding_box(css(".stage")).height
  wanted = top + share * (F64(height) - top)
  tab.scroll_by(css(".stage"), 0.0, middle_of(tab, target).y - wanted)
  wait(1s)
  middle_of(tab, target)
}

// Taps whatever is there.
fn tap_at(tab: BrowserTab, spot: Spot, is_mouse: Bool = false) {
  page = tab.bounding_box(css("main"))
  if is_mouse {
    tab.point_at(css("main"), spot.x - page.x, spot.y - page.y)
    tab.pointer_down()
    tab.pointer_up()
  } else {
    tab.finger_down(css("main"), spot.x - page.x, spot.y - page.y)
    tab.finger_up()
  }
}

test "a double tap on Canter's × leaves Walk, and a later tap removes that" {
  (width, height) = each((390, 844), (360, 740))
  tab = open_on_phone(first_climb(), width, height)
  spot = scroll_to(tab, "Remove part 1", 0.5, height)
  tap_at(tab, spot)
  wait(each(100ms, 250ms))
  tap_at(tab, spot)

  walk_alone =
    compose("First climb", 2, [Sketch { throw: wood_walk, note: 7, loudness: :soft, bars: [2] }])
  expect saved_text(tab, "First climb") == json.encode(walk_alone)
  wait(1s)
  tab.tap("Remove part 1")
  tab.reload()
  expect listed(tab) == ["First climb 2 bars, 0 parts"]
}

// Each part has a note of its own, so that they can be told apart.
fn piece_with(notes: [Note]) -> Piece {
  compose("Air", 8, notes.map(note => Sketch { throw: wood_walk, note, bars: [1] }))
}

// What's shown, and where it's scrolled to.
fn state_of(tab: BrowserTab) -> (Text, F64) { (tab.screen(), tab.bounding_box(css("main")).y) }

// Removing a part moves a grid's cell, a field, a button or another × to where its own × was.
test "the second tap does nothing at all, whichever part it is and however the page is scrolled" {
  set_time_limit(240s)
  (width, height, is_mouse) = each((390, 844, false), (360, 740, false), (390, 844, true))
  tab = open_on_phone(piece_with([]), width, height)
  tab.click("Pause")
  for (parts, at) in [(1, 0), (2, 0), (2, 1), (8, 1), (8, 7)] {
    notes = List.filled_by(parts, i => Note(i))
    for share in [0.1, 0.3, 0.5, 0.9] {
      put_on_shelf(tab, piece_with(notes))
      spot = scroll_to(tab, "Remove part {at + 1}", share, height)
      tap_at(tab, spot, is_mouse: is_mouse)
      after_one = state_of(tab)

      // A finger doesn't come down in quite the same place.
      wait(490ms)
      tap_at(tab, Spot { x: spot.x - 4.0, y: spot.y - 6.0 }, is_mouse: is_mouse)
      expect saved_text(tab, "Air") == json.encode(piece_with(notes.filter(note => note != at)))
      expect state_of(tab) == after_one

      // On a phone, that would bring up the keyboard or a list.
      expect tab.count(css("input:focus, select:focus")) == 0
    }
  }
}

test "a tap counts if it's over half a second later, or somewhere else" {
  tab = open_on_phone(piece_with([0, 1, 2, 3, 4, 5, 6, 7]), 390, 844)
  spot = scroll_to(tab, "Remove part 2", 0.1, 844)
  tap_at(tab, spot)
  wait(510ms)
  tap_at(tab, spot)
  expect listed(tab) == ["Air 8 bars, 6 parts"]
  tab.tap("Remove part 4")
  expect listed(tab) == ["Air 8 bars, 5 parts"]
}

test "a key still works after a second tap has been dropped" {
  tab = open_on_phone(piece_with([0, 1, 2]), 390, 844)
  spot = scroll_to(tab, "Remove part 1", 0.5, 844)
  for _ in 0..2 { tap_at(tab, spot) }
  tab.press_in("Remove part 1", "enter")
  expect saved_text(tab, "Air") == json.encode(piece_with([2]))
}
