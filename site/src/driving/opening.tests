// Opening the page.
import test_tabs { BrowserTab, open_tab, wait }
import ../throws { Throw }
import ./saving { notebook_text }
import ./throwing { hurry, make_throw }

// Few frames make long waits quick, and change nothing that happens.
pub fn open_page() -> BrowserTab {
  tab = open_tab("/")
  tab.set_frame_rate(5)
  tab
}

// The page of someone who has already made these throws.
pub fn open_page_with(throws: List<Throw>) -> BrowserTab {
  tab = open_page()
  tab.store(:local, "notebook", notebook_text(throws, throws))
  tab
}

// The page of someone who has really made these throws, so that each has its spare too.
pub fn open_page_after(throws: List<Throw>) -> BrowserTab {
  tab = open_page()
  hurry(tab)
  for throw in throws { make_throw(tab, throw) }
  wait(4s)
  tab.reload()
  tab
}
