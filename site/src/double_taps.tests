// Double taps on a part's ×, which need a real layout and so run in Chromium.
import json
import test_tabs { BrowserTab, css, open_blank_tab, wait }
import ./driving { FakeSpeaker, listed, notebook_text, put_on_shelf, saved_text }
import ./pieces { Piece }
import ./samples { Sketch, compose, first_climb, wood_walk }
import ./speaker { Speaker }

with test_tabs, Speaker = FakeSpeaker {}

// A place in the window.
data Spot { x: F64, y: F64 }

fn open_on_phone(piece: Piece, width: Int, height: Int) -> BrowserTab {
  tab = open_blank_tab()
  tab.add_touch_screen()
  tab.resize(width, height)
  tab.store(:local, "notebook", notebook_text([wood_walk], [wood_walk]))
  tab.visit("/")
  tab.set_frame_rate(5)
  put_on_shelf(tab, piece)
  tab.click("Edit {piece.name}")
  tab
}

fn middle_of(tab: BrowserTab, target: Str) -> Spot {
  box = tab.bounding_box(target)
  Spot { x: box.x + box.width / 2.0, y: box.y + box.height / 2.0 }
}

// Brings the target this share of the way down the space below the stair, or as near as it'll go.
fn scroll_to(tab: BrowserTab, target: Str, share: F64, height: Int) -> Spot {
  top = tab.bounding_box(css(".stage")).height
  wanted = top + share * (F64(height) - top)
  tab.scroll_by(css(".stage"), 0.0, middle_of(tab, target).y - wanted)
  wait(1s)
  middle_of(tab, target)
}

// Taps whatever is there.
fn tap_at(tab: BrowserTab, spot: Spot) {
  page = tab.bounding_box(css("main"))
  tab.finger_down(css("main"), spot.x - page.x, spot.y - page.y)
  tab.finger_up()
}

test "a double tap on Canter's × leaves Walk, and a later tap removes that" {
  (width, height) = each((390, 844), (360, 740))
  tab = open_on_phone(first_climb(), width, height)
  spot = scroll_to(tab, "Remove part 1", 0.5, height)
  tap_at(tab, spot)
  wait(each(100ms, 250ms))
  tap_at(tab, spot)

  walk_alone =
    compose("First climb", 2, [Sketch { throw: wood_walk, note: 7, loudness: :soft, bars: [2] }])
  expect saved_text(tab, "First climb") == json.encode(walk_alone)
  wait(1s)
  tab.tap("Remove part 1")
  tab.reload()
  expect listed(tab) == ["First climb 2 bars, 0 parts"]
}
