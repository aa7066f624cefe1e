import test_tabs { css }
import ./driving/composing { begin_piece, enter_bars_text, listed }
import ./driving/listening { FakeSpeaker }
import ./driving/opening { open_page, open_page_with }
import ./driving/throwing { readout }
import ./samples { canter }
import ./speaker { Speaker }

with test_tabs, Speaker = FakeSpeaker {}

test "typing a name sets off no shortcut" {
  tab = open_page_with([canter])
  begin_piece(tab, "the warm pads dw", 1)
  expect listed(tab) == ["the warm pads dw 1 bar, 0 parts"]
  expect readout(tab)[0] == "Find a bounce that never ends"
  expect tab.value("Push") == "15" and tab.value("Lift") == "20"
  expect tab.is_visible("Pause") and tab.is_visible("Mute")
}

test "a name that's empty or too long is marked, and isn't saved" {
  (name, refused) = each(("A", ""), ("é".repeat(40), "é".repeat(41)))
  tab = open_page()
  begin_piece(tab, name, 1)
  tab.type("Name", refused)
  expect tab.value("Name") == refused and tab.texts(css("small.danger")) == ["1 to 40 characters"]
  tab.focus("Bars")
  expect tab.value("Name") == name and listed(tab) == ["{name} 1 bar, 0 parts"]
}

test "a length outside 1 to 32 bars is marked, and isn't saved" {
  tab = open_page()
  begin_piece(tab, "Air", 32)
  enter_bars_text(tab, each("0", "33", "", "1.5"))
  expect tab.texts(css("small.danger")) == ["1 to 32"]
  tab.focus("Name")
  expect tab.value("Bars") == "32" and listed(tab) == ["Air 32 bars, 0 parts"]
}
