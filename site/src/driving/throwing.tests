// Throwing a ball, and following it.
import test_tabs { BrowserTab, css }
import ../throws { Throw }

pub fn make_throw(tab: BrowserTab, throw: Throw) {
  tab.click(throw.ball.label)
  tab.type("Push", "{throw.push}")
  tab.type("Lift", "{throw.lift}")
  tab.click("Throw")
}

pub fn hurry(tab: BrowserTab) {
  tab.click("Tempo 1×")
  tab.click("Tempo 2×")
}

pub fn readout(tab: BrowserTab) -> List<Text> { tab.texts(css(".readout h2, .readout p")) }
