import test_tabs { css }
import ./driving/composing { bars_of, edit_first_climb, enter_bars }
import ./driving/listening { FakeSpeaker }
import ./driving/opening { open_page_with }
import ./samples { canter, tiptoe, wood_walk }
import ./speaker { Speaker }

with test_tabs, Speaker = FakeSpeaker {}

test "a click turns one bar of one part on or off" {
  tab = edit_first_climb([])
  expect tab.texts(css(".score th")) == ["Bar", "1", "2", "1 Canter C", "2 Walk G"]
  tab.click("Part 1, bar 2")
  tab.click("Part 2, bar 2")
  expect bars_of(tab, 1) == [1, 2] and bars_of(tab, 2).is_empty()
}

test "typing a length of 16 doesn't cut the piece to one bar on the way" {
  tab = edit_first_climb([])
  enter_bars(tab, 16)
  tab.click("Part 2, bar 16")
  expect bars_of(tab, 2) == [2, 16]
}

test "the grid is one stop for Tab, and the arrows move in it" {
  tab = edit_first_climb([])
  tab.focus("Bars")
  for key in ["tab", "down", "space", "right", "right", "up", "enter", "tab"] { tab.press(key) }
  expect bars_of(tab, 1) == [1, 2] and bars_of(tab, 2) == [1, 2]
  expect tab.is_focused("Gait of part 1")

  // The cell that Tab would have gone back to is cut off.
  enter_bars(tab, 1)
  tab.press("tab")
  expect tab.is_focused("Part 1, bar 1")
}

test "End and Home move along a part's row, and change no bar" {
  tab = open_page_with([canter, wood_walk, tiptoe])
  for control in ["New piece", "Add a part", "Add a part"] { tab.click(control) }
  tab.press_in("Part 2, bar 2", "end")
  expect tab.is_focused("Part 2, bar 4")
  tab.press("home")
  expect tab.is_focused("Part 2, bar 1")
  expect bars_of(tab, 1) == [1, 2, 3, 4] and bars_of(tab, 2) == [1, 2, 3, 4]
}

test "on a phone, the longest grid scrolls by itself, and its cells can be tapped" {
  tab = edit_first_climb([])
  tab.resize(360, 740)
  enter_bars(tab, 32)
  tab.tap("Part 2, bar 32")
  expect bars_of(tab, 2) == [2, 32] and tab.bounding_box("Part 2, bar 32").width >= 32.0
  expect not tab.overflows_horizontally(css("html"))
}
