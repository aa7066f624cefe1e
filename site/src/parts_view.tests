import json
import test_tabs { BrowserTab, css }
import ./driving/composing {
  bars_of, begin_piece, compose_first_climb, edit_first_climb, listed, throws_shown,
}
import ./driving/listening { FakeSpeaker }
import ./driving/opening { open_page, open_page_with }
import ./driving/saving { saved_text }
import ./samples { canter, first_climb, tiptoe, wood_canter, wood_walk }
import ./speaker { Speaker }

with test_tabs, Speaker = FakeSpeaker {}

fn settings_of(tab: BrowserTab, part: Int) -> List<Text> {
  ["Gait", "Note", "Loudness"].map(field => tab.value("{field} of part {part}"))
}

test "parts are made from the collection, and can be changed after a reload" {
  tab = compose_first_climb()
  tab.reload()
  tab.click("Edit First climb")
  expect settings_of(tab, 1) == ["canter", "0", "loud"]
    and settings_of(tab, 2) == ["walk", "7", "soft"]
  expect throws_shown(tab) == [canter.label(), wood_walk.label()]
  tab.type("Gait of part 2", "Canter")
  expect throws_shown(tab) == [canter.label(), canter.label()]
  tab.click("Remove part 1")
  expect settings_of(tab, 1) == ["canter", "7", "soft"] and tab.count(css(".parts li")) == 1
}

test "a new part has the first card's gait, on C and medium, in every bar" {
  tab = open_page_with([canter, wood_walk, tiptoe])
  for control in ["New piece", "Add a part"] { tab.click(control) }
  expect listed(tab) == ["Untitled 4 bars, 1 part"]
  expect settings_of(tab, 1) == ["tiptoe", "0", "medium"] and throws_shown(tab) == [tiptoe.label()]
  expect bars_of(tab, 1) == [1, 2, 3, 4]
}

test "a piece takes eight parts and no more" {
  tab = open_page_with([canter])
  begin_piece(tab, "Octet", 1)
  for _ in 0..8 { tab.click("Add a part") }
  expect tab.count(css(".parts li")) == 8 and tab.is_disabled("Add a part")
  expect tab.is_focused("Gait of part 8")
}

test "no part can be added before a gait is collected" {
  tab = open_page()
  begin_piece(tab, "Air", 1)
  expect tab.is_disabled("Add a part") and tab.is_visible("Collect a gait first.")
}

test "a gait that's missing hides its throw and can't be given to another part" {
  tab = edit_first_climb([wood_canter])
  expect throws_shown(tab) == [canter.label(), "not found yet"]
  expect tab.count(css("#gait-0 option")) == 1 and tab.count(css("#gait-1 option")) == 2
}

test "a part keeps its own throw through other edits, whatever has been collected" {
  tab = edit_first_climb([wood_canter])
  tab.type("Loudness of part 1", "Medium")
  tab.type("Note of part 2", "B")
  expected = json.encode(first_climb()).replace(`"loud"`, `"medium"`).replace(":7", ":11")
  expect saved_text(tab, "First climb") == expected
}
