// Reading and writing what the browser has saved.
import json
import test_tabs { BrowserTab }
import ../gait { spell }
import ../pieces { Piece }
import ../throws { Throw }
import ../trials { Trial }

pub fn notebook_text(kept: List<Throw>, thrown: List<Throw>) -> Text {
  json.fill(`{"kept":?,"tried":?}`, kept, thrown)
}

// As if another tab had made these throws, and no others.
pub fn store_throws(tab: BrowserTab, throws: List<Throw>) {
  tab.store(:local, "notebook", notebook_text(throws, throws))
}

// The saved log, and then the spares that there are for these throws and their gaits.
pub fn saved_collection(tab: BrowserTab, throws: List<Throw>) -> List<Text> {
  gaits = throws.filter_map(throw => Trial(throw).gait())
  keys = throws.map(throw => throw.label()) + gaits.map(gait => spell(gait.jumps))
  spares = keys.filter_map(key => tab.stored_file("spares/{key}")?.text())
  if tab.stored(:local, "notebook") is some(log) { [log] + spares } else { spares }
}

// As if another tab had saved it.
pub fn put_on_shelf(tab: BrowserTab, piece: Piece) {
  tab.store_file("pieces/{piece.name}", json.encode(piece).bytes)
}

// What's saved of a piece that was put on the shelf.
pub fn saved_text(tab: BrowserTab, name: Str) -> Text? { tab.stored_file("pieces/{name}")?.text() }
