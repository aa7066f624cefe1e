import test_tabs { css, open_tab, wait }

with test_tabs

test "the page opens on twelve treads, with a ball already climbing them" {
  tab = open_tab("/")
  expect tab.texts(css(".tread")).sorted().join(" ") == "A A♭ B B♭ C C♯ D E E♭ F F♯ G"
  before = tab.attribute(css(".ball .body"), "cx")
  wait(300ms)
  expect tab.attribute(css(".ball .body"), "cx") != before
}
