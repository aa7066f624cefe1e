// Throwing a ball, and following it at some tempo.
import test_tabs { BrowserTab, css }
import ../throws { Throw }

pub fn make_throw(tab: BrowserTab, throw: Throw) {
  tab.click(throw.ball.label)
  tab.type("Push", "{throw.push}")
  tab.type("Lift", "{throw.lift}")
  tab.click("Throw")
}

// In the order that the button goes through them.
pub const tempos = [1.0, 2.0, 4.0, 0.5]

// The page has to be at 1×, as it is when it opens.
pub fn set_tempo(tab: BrowserTab, tempo: F64) {
  clicks = tempos.find(tempo) else panic("the page has no such tempo")
  for label in ["1×", "2×", "4×"][..clicks] { tab.click("Tempo {label}") }
}

pub fn readout(tab: BrowserTab) -> List<Text> { tab.texts(css(".readout h2, .readout p")) }
