// What an open piece remembers, so that a slip of a key can be taken back.
import json
import test_tabs { BrowserTab, css }
import ./driving { FakeSpeaker, open_page_with, put_on_shelf, saved_text, throws_shown }
import ./links { fragment_of }
import ./samples { canter, first_climb, wood_canter, wood_walk }
import ./speaker { Speaker }
import ./throws { Throw }

with test_tabs, Speaker = FakeSpeaker {}

fn open_first_climb(found: List<Throw> = [wood_walk]) -> BrowserTab {
  tab = open_page_with(found)
  put_on_shelf(tab, first_climb())
  tab.click("Edit First climb")
  tab
}

fn gaits_offered(tab: BrowserTab, part: Int) -> List<Text> {
  tab.texts(css("#gait-{part - 1} option"))
}

test "Up and then Down gives back a gait that's missing, and only to its own part" {
  tab = open_first_climb()
  tab.press_in("Gait of part 1", "up")
  expect tab.value("Gait of part 1") == "walk" and gaits_offered(tab, 2) == ["Walk"]
  tab.press("down")
  expect tab.value("Gait of part 1") == "canter" and gaits_offered(tab, 2) == ["Walk"]
  expect throws_shown(tab) == ["not found yet", wood_walk.label()]
  tab.click("Copy link")
  expect tab.copied()?.ends_with("#{fragment_of(first_climb())}") == true
  expect tab.texts(css(".finds h3")) == ["Walk 2"]

  tab.type("Gait of part 1", "Walk")
  tab.reload()
  tab.click("Edit First climb")
  expect gaits_offered(tab, 1) == ["Walk"]
}

test "Up and then Down gives back the sender's throw, and another part gets the listener's" {
  tab = open_first_climb(found: [wood_walk, wood_canter])
  for key in ["up", "down"] { tab.press_in("Gait of part 1", key) }
  expect saved_text(tab, "First climb") == json.encode(first_climb())
  tab.type("Gait of part 2", "Canter")
  expect throws_shown(tab) == [canter.label(), wood_canter.label()]
}
