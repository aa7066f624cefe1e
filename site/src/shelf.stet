// The listener's pieces, which the browser keeps between visits.
import page
import storage
import ./pieces { Piece }

// Each piece is a record of its own, so another piece's save or damage can't touch it.
live saved = storage.records<Piece>("pieces")

pub data Entry { key id: Text, piece: Piece }

// The newest comes first.
pub live entries =
  @saved.all.map((id, piece) => Entry { id, piece }).sorted_by(it => it.id[..]).reversed()

pub live damaged = @saved.unreadable.size

// The piece that's open for editing in this tab.
pub var open_id: Text? = none

pub fn toggle_open(id: Str) {
  @open_id = if @open_id == id { none } else { id }
}

// Opens the piece, and returns its id. Ids sort by age, and no two are alike, so this never
// replaces a piece.
pub fn add(piece: Piece) -> ignorable Text {
  id = "{Clock.now().ms().zero_pad(15)}-{page.uuid()}"
  @saved.set(id, piece)
  @open_id = id
  id
}

pub fn change(id: Str, make_change: fn(edit Piece)) { @saved.change(id, make_change) }

pub fn delete(id: Str) { @saved.remove(id) }
