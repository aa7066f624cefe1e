// Opening the page, or a link to a piece.
import test_tabs { BrowserTab, open_tab, wait }
import ../links { fragment_of }
import ../pieces { Piece }
import ../throws { Throw }
import ./saving { store_throws }
import ./throwing { make_throw, set_tempo }

// Few frames make long waits quick, and change nothing that happens.
pub fn open_page(address: Str = "/", browser: Str = "tab") -> BrowserTab {
  tab = open_tab(address, browser: browser)
  tab.set_frame_rate(5)
  tab
}

// The page of someone who has already made these throws.
pub fn open_page_with(throws: List<Throw>) -> BrowserTab {
  tab = open_page()
  store_throws(tab, throws)
  tab
}

// The page of someone who has really made these throws, so that each has its spare too.
pub fn open_page_after(throws: List<Throw>) -> BrowserTab {
  tab = open_page()
  set_tempo(tab, 4.0)
  for throw in throws { make_throw(tab, throw) }
  wait(4s)
  tab.reload()
  tab
}

pub fn link_to(piece: Piece) -> Text { "/#{fragment_of(piece)}" }

// The page of someone who has never been here, and shares no storage with the other tabs.
pub fn open_as_visitor(link: Str) -> BrowserTab { open_page(address: link, browser: "visitor") }
