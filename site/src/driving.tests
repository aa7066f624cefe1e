// Steps that the page tests share.
import test_tabs { BrowserTab, css, open_tab }
import ./throws { Throw }

// Few frames make long waits quick, and change nothing that happens.
pub fn open_page() -> BrowserTab {
  tab = open_tab("/")
  tab.set_frame_rate(5)
  tab
}

pub fn make_throw(tab: BrowserTab, throw: Throw) {
  tab.click(throw.ball.label)
  tab.type("Push", "{throw.push}")
  tab.type("Lift", "{throw.lift}")
  tab.click("Throw")
}

pub fn readout(tab: BrowserTab) -> List<Text> { tab.texts(css(".readout h2, .readout p")) }
