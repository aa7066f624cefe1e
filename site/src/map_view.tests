import test_tabs { BrowserTab, css, wait }
import ./driving/listening { FakeSpeaker }
import ./driving/opening { open_page, open_page_with }
import ./driving/throwing { readout }
import ./samples { canter, trip }
import ./speaker { Speaker }

with test_tabs, Speaker = FakeSpeaker {}

const before_any_throw = "Find a bounce that never ends"

fn aimed_at(tab: BrowserTab) -> Text { "{tab.value("Push")}, {tab.value("Lift")}" }

test "dragging aims, and letting go throws" {
  tab = open_page()
  tab.point_at(css(".map"), 496.0, 314.0)
  expect aimed_at(tab) == "15, 20"
  tab.pointer_down()
  expect aimed_at(tab) == "48, 1"
  tab.point_at(css(".map"), 105.0, 55.0)
  expect aimed_at(tab) == "10, 26" and readout(tab)[0] == before_any_throw
  expect tab.attribute(css(".sight circle"), "cx") == "105"
  expect tab.attribute(css(".sight circle"), "cy") == "55"
  tab.pointer_up()
  wait(4s)
  expect tab.count(css(".map .settled")) == 0
  wait(2s)
  expect readout(tab)[0] == "Walk: even" and tab.count(css(".map .settled")) == 1
}

test "letting go off the map calls the throw off" {
  tab = open_page()
  tab.point_at(css(".map"), 105.0, 55.0)
  tab.pointer_down()
  (x, y) = each((-40.0, 55.0), (105.0, -10.0))
  tab.point_at(css(".map"), x, y)
  tab.pointer_up()
  expect aimed_at(tab) == "15, 20" and readout(tab)[0] == before_any_throw
}

test "a right click on the map doesn't aim or throw" {
  tab = open_page()
  tab.point_at(css(".map"), 105.0, 55.0)
  tab.right_click(css(".map"))
  expect aimed_at(tab) == "15, 20" and readout(tab)[0] == before_any_throw
}

test "a second finger is ignored, and an interrupted touch throws nothing" {
  tab = open_page()
  tab.finger_down(css(".map"), 105.0, 55.0)
  tab.finger_down(css(".map"), 305.0, 155.0, finger: 2)
  tab.finger_up(finger: 2)
  expect aimed_at(tab) == "10, 26"
  tab.cancel_touch()
  expect aimed_at(tab) == "15, 20" and readout(tab)[0] == before_any_throw
}

test "each throw is marked at its own place, on its own ball's map" {
  tab = open_page_with([canter, trip])
  expect tab.attribute(css(".map .settled"), "x") == "150.5"
  expect tab.attribute(css(".map .settled"), "y") == "110.5"
  expect tab.name_of(css(".map .settled")) == "Canter"
  expect tab.attribute(css(".map .stumbled"), "cx") == "185"
  expect tab.attribute(css(".map .stumbled"), "r") == "2"
  tab.click("Glass")
  expect tab.count(css(".map .settled, .map .stumbled")) == 0
}

// Push 14 with lift 19 trips after one jump, but the throws just above it and to its right settle.
test "a handful tries nine throws, and follows a survivor when the first ball trips" {
  tab = open_page()
  tab.type("Push", "14")
  tab.type("Lift", "19")
  tab.click("Throw a handful")
  expect tab.count(css(".ball")) == 9
  tab.click("Throw a handful")
  wait(16s)
  expect readout(tab)[0] == "Canter: short, short, long"
  expect tab.count(css(".map .settled, .map .stumbled")) == 9
}
