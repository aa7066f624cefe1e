import test_tabs { css, role, wait }
import ./driving/listening { FakeSpeaker }
import ./driving/opening { open_page }
import ./driving/throwing { readout }
import ./speaker { Speaker }

with test_tabs, Speaker = FakeSpeaker {}

test "a gait can be hunted and replayed from the keyboard" {
  tab = open_page()
  for key in ["d", "d", "a", "w", "w", "s", "t", "r"] { tab.press(key) }
  expect tab.value("Push") == "16" and tab.value("Lift") == "21"
  wait(11s)
  expect readout(tab)[0] == "Lilt: short, long"
  for key in ["r", "p", "m"] { tab.press(key) }
  expect readout(tab) == ["Replaying 1 gait", "Lilt"]
  expect tab.is_visible("Resume") and tab.is_visible("Unmute")
}

test "the aim stops at the map's edge, and a held key throws only once" {
  tab = open_page()
  tab.type("Push", "48")
  tab.press("d")
  expect tab.value("Push") == "48"
  tab.key_down("h")
  tab.key_repeat("h")
  expect tab.count(css(".ball")) == 6
}

test "the help lists the keys, and closes" {
  tab = open_page()
  tab.click("How it works")
  expect tab.has_text(role(:dialog), "Replay the collection")
  tab.click("Close")
  expect tab.count(role(:dialog)) == 0
}
