import json
import test_tabs { css, role, wait }
import ./driving/composing { begin_piece, listed }
import ./driving/listening { FakeSpeaker }
import ./driving/opening { open_page }
import ./driving/saving { put_on_shelf, saved_text }
import ./samples { first_climb }
import ./speaker { Speaker }

with test_tabs, Speaker = FakeSpeaker {}

test "pieces are saved as they're typed, may share a name, and are listed newest first" {
  tab = open_page()
  expect listed(tab).is_empty()
  begin_piece(tab, "Air", 1)
  wait(1s)
  tab.click("New piece")
  expect tab.is_focused("Name")
  tab.type("Name", "Air")
  tab.reload()
  expect listed(tab) == ["Air 4 bars, 0 parts", "Air 1 bar, 0 parts"]
}

test "two tabs that edit different pieces lose neither" {
  (first, second) = (open_page(), open_page())
  begin_piece(first, "One", 1)
  begin_piece(second, "Two", 2)
  first.type("Name", "Dawn")
  second.type("Name", "Dusk")
  first.reload()
  expect listed(first).sorted() == ["Dawn 1 bar, 0 parts", "Dusk 2 bars, 0 parts"]
  expect listed(second) == listed(first)
}

test "a damaged piece costs no other, and is left as it is" {
  text = json.encode(first_climb())
  broken = each(text[..40], text.replace(`"lift":20`, `"lift":10`), "")
  tab = open_page()
  put_on_shelf(tab, first_climb())
  tab.store_file("pieces/broken", broken.bytes)
  tab.reload()
  begin_piece(tab, "Air", 1)
  expect listed(tab).sorted() == ["Air 1 bar, 0 parts", "First climb 2 bars, 2 parts"]
  expect tab.is_visible("1 piece is too damaged to read.")
  expect saved_text(tab, "broken") == broken
}

test "an edit that can't be saved says so, and is saved with the next" {
  tab = open_page()
  tab.set_storage_full(true)
  begin_piece(tab, "Air", 7)
  expect tab.is_visible("Your changes couldn't be saved on this device.")
  tab.set_storage_full(false)
  tab.type("Name", "Aria")
  tab.reload()
  expect listed(tab) == ["Aria 7 bars, 0 parts"]
}

test "deleting asks first, and takes only that piece" {
  tab = open_page()
  begin_piece(tab, "Air", 1)
  begin_piece(tab, "Air", 2)
  tab.click("Delete…")
  expect tab.has_text(css("dialog"), "Delete “Air”?")
  tab.click("Cancel")
  expect listed(tab).size == 2
  tab.click("Delete…")
  tab.click("Delete")
  expect tab.is_focused(role(:heading, "Pieces"))
  tab.reload()
  expect listed(tab) == ["Air 1 bar, 0 parts"]
}

test "a piece that another tab deletes closes here too, and can still be stopped" {
  (first, second) = (open_page(), open_page())
  put_on_shelf(first, first_climb())
  for tab in [first, second] { tab.click("Edit First climb") }
  second.click("Play First climb")
  first.click("Delete…")
  first.click("Delete")
  expect listed(second).is_empty() and second.count(css(".ball")) == 1
  second.click("Stop")
  expect second.count(css(".ball")) == 0
}
