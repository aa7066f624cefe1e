// Editing a piece, and reading what the editor shows.
import test_tabs { BrowserTab, css }
import ../pieces { Piece }
import ../samples { canter, first_climb, wood_walk }
import ../throws { Throw }
import ./opening { open_page_with }
import ./saving { put_on_shelf }

pub fn open_in_editor(tab: BrowserTab, piece: Piece) {
  put_on_shelf(tab, piece)
  tab.click("Edit {piece.name}")
}

// "First climb" in the editor, for a listener who has made just these throws.
pub fn edit_first_climb(found: List<Throw>) -> BrowserTab {
  tab = open_page_with(found)
  open_in_editor(tab, first_climb())
  tab
}

pub fn enter_bars(tab: BrowserTab, bars: Int) { enter_bars_text(tab, "{bars}") }

pub fn enter_bars_text(tab: BrowserTab, text: Str) {
  tab.type("Bars", text)
  tab.press("enter")
}

pub fn begin_piece(tab: BrowserTab, name: Str, bars: Int) {
  tab.click("New piece")
  tab.type("Name", name)
  enter_bars(tab, bars)
}

// "First climb", as it's made by hand by a listener who has found its two throws.
pub fn compose_first_climb() -> BrowserTab {
  tab = open_page_with([canter, wood_walk])
  begin_piece(tab, "First climb", 2)
  for (part, gait, note, loudness, rest) in [
    (1, "Canter", "C", "Loud", 2), (2, "Walk", "G", "Soft", 1),
  ] {
    tab.click("Add a part")
    tab.type("Gait of part {part}", gait)
    tab.type("Note of part {part}", note)
    tab.type("Loudness of part {part}", loudness)
    tab.click("Part {part}, bar {rest}")
  }

  tab
}

pub fn bars_of(tab: BrowserTab, part: Int) -> List<Int> {
  List
    .filled_by(tab.count(css(".score thead th")) - 1, i => i + 1)
    .filter(bar => tab.attribute("Part {part}, bar {bar}", "aria-pressed") == "true")
}

pub fn throws_shown(tab: BrowserTab) -> List<Text> { tab.texts(css(".parts .throw")) }

pub fn listed(tab: BrowserTab) -> List<Text> { tab.texts(css(".pieces .title")) }
