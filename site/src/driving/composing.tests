// Editing a piece, and reading what the editor shows.
import test_tabs { BrowserTab, css }

pub fn begin_piece(tab: BrowserTab, name: Str, bars: Int) {
  tab.click("New piece")
  tab.type("Name", name)
  tab.type("Bars", "{bars}")
  tab.press("enter")
}

// The collection has to have Canter and Walk.
pub fn compose_first_climb(tab: BrowserTab) {
  begin_piece(tab, "First climb", 2)
  for (part, gait, note, loudness, rest) in [
    (1, "Canter", "C", "Loud", 2), (2, "Walk", "G", "Soft", 1),
  ] {
    tab.click("Add a part")
    tab.type("Gait of part {part}", gait)
    tab.type("Note of part {part}", note)
    tab.type("Loudness of part {part}", loudness)
    tab.click("Part {part}, bar {rest}")
  }
}

pub fn bars_of(tab: BrowserTab, part: Int) -> List<Int> {
  List
    .filled_by(tab.count(css(".score thead th")) - 1, i => i + 1)
    .filter(bar => tab.attribute("Part {part}, bar {bar}", "aria-pressed") == "true")
}

pub fn throws_shown(tab: BrowserTab) -> List<Text> { tab.texts(css(".parts .throw")) }

pub fn listed(tab: BrowserTab) -> List<Text> { tab.texts(css(".pieces .title")) }
